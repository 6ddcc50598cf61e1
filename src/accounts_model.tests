// Runs the real server beside a model of who can do what, to show that a password, a token or a
// role can always be taken back, and only by the right person.
import random
import server/scenarios { TestClient, as_user, power_loss, start }
import ./access { Role }
import ./department {
  joined, logged_in, try_new_password, try_to_log_in, try_to_set_role, with_server,
}

with scenarios

const names: [Str; 3] = ["head", "ann", "bob"]

// Everyone starts with their own of these, and may change to anyone's.
const passwords: [Str; 3] = ["head password", "ann password", "bob password"]

type Choice = Int where 0 <= it < 3

// A u8 picks one of the tokens that were ever given out.
type Action =
  | log_in(member: Choice, password: Choice)
  | new_password(token: u8, old_password: Choice, new_password: Choice)
  | set_role(token: u8, member: Choice, role: Role)
  | restart

// Every step tries every token, so a longer list would be slow.
type Actions = List<Action> where it.size <= 25

data Account { password: Choice, role: Role }
data Token { member: Choice, client: TestClient, works: Bool = true }
data Run { accounts: List<Account>, tokens: List<Token> }

fn start_run() -> Run {
  clients = [logged_in("head"), joined("ann"), joined("bob")]
  roles: [Role; 3] = [:admin, :admin, :researcher]
  for i in 1..3 {
    expect try_to_set_role(clients[0], names[i], roles[i]).status() == 200
  }

  Run {
    accounts: List.filled_by(3, i => Account { password: i, role: roles[i] }),
    tokens: List.filled_by(3, i => Token { member: i, client: clients[i] }),
  }
}

fn Run.act(edit self, action: Action) {
  match action {
    :log_in(member, password) => @log_in(member, password)
    :new_password(token, given, wanted) => @new_password(@pick(token), given, wanted)
    :set_role(token, member, role) => @set_role(@pick(token), member, role)
    :restart => {
      power_loss()
      start([])
    }
  }

  expect @accounts.any(it => it.role is :admin)
  for token in @tokens {
    me = token.client.get("/me")
    expect me.status() == if token.works { 200 } else { 401 }
    if token.works {
      expect me.text_at("role") == @accounts[token.member].role.name
    }
  }
}

// Counts back from the newest, so that small numbers mostly pick one that works.
fn Run.pick(self, token: u8) -> Token { @tokens[@tokens.size - 1 - Int(token) % @tokens.size] }

fn Run.log_in(edit self, member: Choice, password: Choice) {
  reply = try_to_log_in(names[member], passwords[password])
  expect reply.status() == if password == @accounts[member].password { 200 } else { 401 }
  if reply.status() == 200 { @add_token(member, reply) }
}

fn Run.new_password(edit self, by: Token, given: Choice, wanted: Choice) {
  reply = try_new_password(by.client, passwords[given], passwords[wanted])
  is_right = given == @accounts[by.member].password
  expect reply.status() == if not by.works { 401 } else if is_right { 200 } else { 403 }
  if reply.status() != 200 { return }

  @accounts[by.member].password = wanted
  for edit token in @tokens {
    if token.member == by.member { token.works = false }
  }

  @add_token(by.member, reply)
}

fn Run.set_role(edit self, by: Token, member: Choice, role: Role) {
  status = try_to_set_role(by.client, names[member], role).status()
  is_allowed = @accounts[by.member].role is :admin and member != by.member
  expect status == if not by.works { 401 } else if is_allowed { 200 } else { 403 }
  if status == 200 { @accounts[member].role = role }
}

fn Run.add_token(edit self, member: Choice, reply: scenarios.Reply) {
  @tokens.push(Token { member, client: as_user(names[member]).with_login(reply) })

  // A member keeps 20 tokens. `act` uses them all in order, so the oldest is the least recently
  // used.
  if @tokens.count(it => it.member == member and it.works) > 20 {
    edit oldest =
      @tokens.first_where(it => it.member == member and it.works) else panic("there are 21")
    oldest.works = false
  }
}

test "passwords, tokens and roles change just as the model's do" (actions: Actions) {
  set_time_limit(5m)
  with_server(() => {
    var run = start_run()
    for action in actions { run.act(action) }
  })
}

test "they still do when a member has too many tokens" {
  with_server(() => {
    var run = start_run()
    for _ in 0..21 { run.act(:log_in(0, 0)) }
    run.act(:new_password(0, 0, 1))
  })
}

// Generated lists are short, and seldom change anything back.
test "they still do in a long run" {
  set_time_limit(5m)
  with_server(() => {
    var run = start_run(), rng = random.new(1)
    for _ in 0..200 {
      token = u8(rng.below(6))
      run.act(match rng.below(10) {
        0..=1 => :log_in(rng.below(3), rng.below(3))
        2..=4 => :new_password(token, rng.below(3), rng.below(3))
        5..=8 => :set_role(token, rng.below(3), Role.all[min(rng.below(6), 3)])
        else => :restart
      })
    }
  })
}
