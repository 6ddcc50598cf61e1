{
"/scales": {"scales": [{"name": "ICS", "curator": "head"}, {"name": "\ufffd", "curator": "cy"}]},
"/scales/ICS": {"name": "ICS", "curator": "head", "boundaries": [{"name": "K", "ma": 66.0, "range": {"min_ma": 66.0, "max_ma": 66.0}, "tie": {"ma": 66.0}}], "periods": []},
"/specimens": {"specimens": [{"number": "b", "description": "", "added_by": "rae", "added_at": "2027-01-07T13:33:59.113Z", "age": {"min_ma": 21.0, "max_ma": 23.0}}, {"number": "d", "description": "", "added_by": "rae", "added_at": "2027-01-07T13:33:59.114Z", "age": {"min_ma": 0.0, "max_ma": 13800.0}}, {"number": "e", "description": "", "added_by": "rae", "added_at": "2027-01-07T13:33:59.115Z", "age": {"min_ma": 0.0, "max_ma": 23.0}}, {"number": "f", "description": "", "added_by": "rae", "added_at": "2027-01-07T13:33:59.116Z", "age": {"min_ma": 0.0, "max_ma": 23.0}}, {"number": "\ufffd", "description": "", "added_by": "rae", "added_at": "2027-01-07T13:33:59.118Z", "age": {"min_ma": 0.0, "max_ma": 13800.0}}]},
"/specimens/b/statements": {"statements": [{"id": "06647ae44a3098158bb03b939e424c00", "age": {"measured": {"min_ma": 21.0, "max_ma": 23.0}}, "source": "", "recorded_by": "rae", "recorded_at": "2027-01-07T13:33:59.119Z"}, {"id": "06647ae44a3868f533988c89c464e4a5", "age": {"older_than": "e"}, "source": "", "recorded_by": "rae", "recorded_at": "2027-01-07T13:33:59.121Z"}]},
"/specimens/d/statements": {"statements": [{"id": "06647ae44a3480715b5c2f4ecabd9591", "age": {"older_than": "e"}, "source": "", "recorded_by": "rae", "recorded_at": "2027-01-07T13:33:59.120Z"}]},
"/search?scale=%EF%BF%BD&period=P": {"searched": {"min_ma": 65.9, "max_ma": 66.0}, "certain": [], "possible": [{"number": "d", "description": "", "added_by": "rae", "added_at": "2027-01-07T13:33:59.114Z", "age": {"min_ma": 0.0, "max_ma": 13800.0}}, {"number": "\ufffd", "description": "", "added_by": "rae", "added_at": "2027-01-07T13:33:59.118Z", "age": {"min_ma": 0.0, "max_ma": 13800.0}}]}
}
