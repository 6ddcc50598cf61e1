{
"/scales/ICS": {"name": "ICS", "curator": "cy", "boundaries": [{"name": "J/K", "ma": 143.1, "tie": {"ma": 143.1}}, {"name": "K/Pg", "ma": 66.043, "tie": {"ma": 66.043}}], "periods": [{"name": "Cretaceous", "start": "J/K", "end": "K/Pg", "age": {"min_ma": 66.043, "max_ma": 143.1}}]},
"/scales/ICS/revisions": {"revisions": [{"changes": {"boundaries": {"J/K": {"ma": 145.0}, "K/Pg": {"ma": 66.0}}, "periods": {"Cretaceous": {"start": "J/K", "end": "K/Pg"}}}, "note": "first", "by": "cy", "at": "2027-01-07T05:05:16.188Z"}, {"changes": {"boundaries": {"K/Pg": {"ma": 66.043}}, "periods": {}}, "note": "Renne 2013", "by": "cy", "at": "2027-01-07T05:05:16.190Z"}, {"changes": {"boundaries": {"J/K": {"ma": 143.1}}, "periods": {}}, "note": "GTS 2020", "by": "head", "at": "2027-01-07T05:05:16.191Z"}]},
"/specimens": {"specimens": [{"number": "ash", "description": "from the quarry", "added_by": "rae", "added_at": "2027-01-07T05:05:16.192Z", "age": {"min_ma": 70.0, "max_ma": 71.0}}, {"number": "jaw", "description": "from the quarry", "added_by": "rae", "added_at": "2027-01-07T05:05:16.193Z", "age": {"min_ma": 70.0, "max_ma": 143.1}}]},
"/specimens/ash/statements": {"statements": [{"id": "066473c8fb4ce85a8dcf920be5ff2b71", "age": {"measured": {"min_ma": 70.0, "max_ma": 71.0}}, "source": "notebook 4", "recorded_by": "rae", "recorded_at": "2027-01-07T05:05:16.193Z"}]},
"/specimens/jaw/statements": {"statements": [{"id": "066473c8fb50d0e3919eb0934a15415f", "age": {"named": {"scale": "ICS", "period": "Cretaceous"}}, "source": "", "recorded_by": "rae", "recorded_at": "2027-01-07T05:05:16.194Z"}, {"id": "066473c8fb54b8ea6b8b015afe66bde4", "age": {"older_than": "ash"}, "source": "", "recorded_by": "rae", "recorded_at": "2027-01-07T05:05:16.195Z"}, {"id": "066473c8fb54b9e3138ab6e115b7ebe1", "age": {"measured": {"min_ma": 80.0, "max_ma": 90.0}}, "source": "", "recorded_by": "rae", "recorded_at": "2027-01-07T05:05:16.195Z", "withdrawn": {"reason": "mislabeled", "by": "rae", "at": "2027-01-07T05:05:16.196Z"}}]}
}
