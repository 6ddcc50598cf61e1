// Which chain explains a refusal, when there are several to choose from.
import server/scenarios { TestClient }
import ./department {
  add_specimens, chain_of, curator_with_small_scale, admin, enroll, measured, named, record,
  try_to_move, try_to_record, try_to_tie, with_server,
}

with scenarios

// Runs a scene with a curator whose scale has just the Cretaceous.
fn with_cretaceous(scene: fn(TestClient)) {
  with_server(() => {
    cy = enroll("cy", :curator)
    scale = `
      {"name": "ICS", "boundaries": {"J/K": {"ma": 145}, "K/Pg": {"ma": 66}},
       "periods": {"Cretaceous": {"start": "J/K", "end": "K/Pg"}}}
      `
    expect cy.post("/scales", scale).status() == 201
    scene(cy)
  })
}

// Records s1 to s40, each older than the one before, and names some of them Cretaceous.
fn add_section(cy: TestClient, is_named: fn(Int) -> Bool) {
  for bed in 1..=40 {
    add_specimens(cy, ["s{bed}"])
    if is_named(bed) { _ = record(cy, "s{bed}", named("ICS", "Cretaceous")) }
    if bed > 1 { _ = record(cy, "s{bed}", :older_than("s{bed - 1}")) }
  }
}

test "a refused measurement is explained by the specimen's own name" {
  with_cretaceous(cy => {
    add_section(cy, _ => true)
    refusal = try_to_record(cy, "s40", measured(1, 2))
    expect refusal.text_at("error") == "contradiction"
    expect chain_of(refusal) == [
      "boundary K/Pg (ICS) is at 66 Ma",
      "Cretaceous (ICS) runs from J/K to K/Pg",
      "s40 is Cretaceous (ICS), says cy",
      "s40 measures 1 to 2 Ma, says cy",
    ]
  })
}

test "a refused revision is explained by the specimen's own name" {
  with_cretaceous(cy => {
    add_section(cy, _ => true)
    _ = record(cy, "s40", measured(66.1, 66.3))
    expect chain_of(try_to_move(cy, "ICS", "K/Pg", 66.5)) == [
      "boundary K/Pg (ICS) is at 66.5 Ma",
      "Cretaceous (ICS) runs from J/K to K/Pg",
      "s40 is Cretaceous (ICS), says cy",
      "s40 measures 66.1 to 66.3 Ma, says cy",
    ]
  })
}

test "a chain starts at the nearest name that conflicts" {
  with_cretaceous(cy => {
    add_section(cy, bed => bed == 1 or bed == 38)
    expect chain_of(try_to_record(cy, "s40", measured(1, 2))) == [
      "boundary K/Pg (ICS) is at 66 Ma",
      "Cretaceous (ICS) runs from J/K to K/Pg",
      "s38 is Cretaceous (ICS), says cy",
      "s39 is older than s38, says cy",
      "s40 is older than s39, says cy",
      "s40 measures 1 to 2 Ma, says cy",
    ]
  })
}

test "a chain passes a name only if that doesn't conflict, and the message has the chain's ages" {
  with_cretaceous(cy => {
    add_specimens(cy, ["a", "b", "c"])
    _ = record(cy, "a", measured(100, 101))
    _ = record(cy, "b", named("ICS", "Cretaceous"))
    _ = record(cy, "b", :older_than("a"))
    _ = record(cy, "c", :older_than("b"))

    far = try_to_record(cy, "c", measured(70, 71))
    expect far.text_at("message") == "c would be at least 100 Ma old, and younger than 71 Ma"
    expect chain_of(far) == [
      "a measures 100 to 101 Ma, says cy",
      "b is older than a, says cy",
      "c is older than b, says cy",
      "c measures 70 to 71 Ma, says cy",
    ]

    near = try_to_record(cy, "c", measured(1, 2))
    expect near.text_at("message") == "c would be at least 66 Ma old, and younger than 2 Ma"
    expect chain_of(near) == [
      "boundary K/Pg (ICS) is at 66 Ma",
      "Cretaceous (ICS) runs from J/K to K/Pg",
      "b is Cretaceous (ICS), says cy",
      "c is older than b, says cy",
      "c measures 1 to 2 Ma, says cy",
    ]
  })
}

test "a chain ends at the nearest name that conflicts" {
  with_cretaceous(cy => {
    add_section(cy, bed => bed >= 3)
    expect chain_of(try_to_record(cy, "s1", measured(200, 201))) == [
      "s1 measures 200 to 201 Ma, says cy",
      "s2 is older than s1, says cy",
      "s3 is older than s2, says cy",
      "s3 is Cretaceous (ICS), says cy",
      "Cretaceous (ICS) runs from J/K to K/Pg",
      "boundary J/K (ICS) is at 145 Ma",
    ]
  })
}

test "an error bar on a period's other edge doesn't change the chain" {
  with_server(() => {
    _ = curator_with_small_scale()
    head = admin()
    add_specimens(head, ["x", "y"])
    _ = record(head, "x", named("S", "P"))
    _ = record(head, "y", :older_than("x"))
    for tie in [`{"ma":30}`, `{"ma":30,"plus_minus":1}`] {
      expect try_to_tie(head, "S", "a", tie).status() == 201
      refusal = try_to_record(head, "y", measured(1, 2))
      expect refusal.text_at("message") == "y would be at least 20 Ma old, and younger than 2 Ma"
      expect chain_of(refusal) == [
        "boundary b (S) is at 20 Ma",
        "P (S) runs from a to b",
        "x is P (S), says head",
        "y is older than x, says head",
        "y measures 1 to 2 Ma, says head",
      ]
    }
  })
}
