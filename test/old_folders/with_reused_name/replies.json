{
"/scales/S": {"name": "S", "curator": "head", "boundaries": [{"name": "a", "ma": 30.0, "range": {"min_ma": 30.0, "max_ma": 30.0}, "tie": {"ma": 30.0}}, {"name": "b", "ma": 20.0, "range": {"min_ma": 20.0, "max_ma": 20.0}, "tie": {"ma": 20.0}}, {"name": "c", "ma": 10.0, "range": {"min_ma": 10.0, "max_ma": 10.0}, "tie": {"ma": 10.0}}], "periods": [{"name": "Q", "start": "a", "end": "b", "age": {"min_ma": 20.0, "max_ma": 30.0}}, {"name": "P", "start": "b", "end": "c", "age": {"min_ma": 10.0, "max_ma": 20.0}}]},
"/scales/S/revisions": {"revisions": [{"changes": {"boundaries": {"a": {"ma": 30.0}, "b": {"ma": 20.0}, "c": {"ma": 10.0}}, "periods": {"P": {"start": "a", "end": "b"}}}, "note": "", "by": "head", "at": "2027-01-07T14:50:00.504Z"}, {"changes": {"boundaries": {}, "periods": {"P": {"start": "b", "end": "c"}}, "rename": {"period": "P", "to": "Q"}}, "note": "", "by": "head", "at": "2027-01-07T14:50:00.505Z"}]},
"/specimens/x": {"number": "x", "description": "", "added_by": "head", "added_at": "2027-01-07T14:50:00.504Z", "age": {"min_ma": 20.0, "max_ma": 30.0}},
"/specimens/y": {"number": "y", "description": "", "added_by": "head", "added_at": "2027-01-07T14:50:00.505Z", "age": {"min_ma": 10.0, "max_ma": 20.0}},
"/specimens/x/statements": {"statements": [{"id": "06647bf42b6aa8d2ad54cb628b6a6efe", "age": {"named": {"scale": "S", "period": "P"}}, "period_now": "Q", "source": "", "recorded_by": "head", "recorded_at": "2027-01-07T14:50:00.505Z"}]},
"/specimens/y/statements": {"statements": [{"id": "06647bf42b6e90f7804ee7a7305d3a17", "age": {"named": {"scale": "S", "period": "P"}}, "source": "", "recorded_by": "head", "recorded_at": "2027-01-07T14:50:00.506Z"}]},
"/search?scale=S&period=Q": {"searched": {"min_ma": 20.0, "max_ma": 30.0}, "certain": [{"number": "x", "description": "", "added_by": "head", "added_at": "2027-01-07T14:50:00.504Z", "age": {"min_ma": 20.0, "max_ma": 30.0}}], "possible": []},
"/search?scale=S&period=P": {"searched": {"min_ma": 10.0, "max_ma": 20.0}, "certain": [{"number": "y", "description": "", "added_by": "head", "added_at": "2027-01-07T14:50:00.505Z", "age": {"min_ma": 10.0, "max_ma": 20.0}}], "possible": []}
}
