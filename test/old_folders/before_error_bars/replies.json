{
"/scales/ICS": {"name": "ICS", "curator": "cy", "boundaries": [{"name": "J/K", "ma": 145.0, "tie": {"ma": 145.0}}, {"name": "K/Pg", "ma": 66.043, "tie": {"ma": 66.043}}, {"name": "Pg/Ng", "ma": 23.0, "tie": {"ma": 23.0}}], "periods": [{"name": "Cretaceous", "start": "J/K", "end": "K/Pg", "age": {"min_ma": 66.043, "max_ma": 145.0}}, {"name": "Paleogene", "start": "K/Pg", "end": "Pg/Ng", "age": {"min_ma": 23.0, "max_ma": 66.043}}]},
"/scales/NALMA": {"name": "NALMA", "curator": "cy", "boundaries": [{"name": "base", "ma": 66.043, "tie": {"same_as": {"scale": "ICS", "boundary": "K/Pg"}}}, {"name": "top", "ma": 63.0, "tie": {"ma": 63.0}}], "periods": [{"name": "Puercan", "start": "base", "end": "top", "age": {"min_ma": 63.0, "max_ma": 66.043}}]},
"/scales/ICS/revisions": {"revisions": [{"changes": {"boundaries": {"J/K": {"ma": 145.0}, "K/Pg": {"ma": 66.0}, "Pg/Ng": {"ma": 23.0}}, "periods": {"Cretaceous": {"start": "J/K", "end": "K/Pg"}, "Paleogene": {"start": "K/Pg", "end": "Pg/Ng"}}}, "note": "first", "by": "cy", "at": "2027-01-07T07:13:51.632Z"}, {"changes": {"boundaries": {"K/Pg": {"ma": 66.043}}, "periods": {}}, "note": "Renne 2013", "by": "cy", "at": "2027-01-07T07:13:51.639Z"}]},
"/scales/NALMA/revisions": {"revisions": [{"changes": {"boundaries": {"base": {"same_as": {"scale": "ICS", "boundary": "K/Pg"}}, "top": {"ma": 63.0}}, "periods": {"Puercan": {"start": "base", "end": "top"}}}, "note": "", "by": "cy", "at": "2027-01-07T07:13:51.637Z"}]},
"/specimens": {"specimens": [{"number": "ash", "description": "", "added_by": "rae", "added_at": "2027-01-07T07:13:51.641Z", "age": {"min_ma": 66.01, "max_ma": 66.03}}, {"number": "jaw", "description": "", "added_by": "rae", "added_at": "2027-01-07T07:13:51.643Z", "age": {"min_ma": 63.0, "max_ma": 66.043}}, {"number": "shell", "description": "", "added_by": "rae", "added_at": "2027-01-07T07:13:51.649Z", "age": {"min_ma": 66.01, "max_ma": 13800.0}}]},
"/specimens/ash/statements": {"statements": [{"id": "06647594dbe0887ed79dc57fac352a7c", "age": {"measured": {"min_ma": 66.01, "max_ma": 66.03}}, "source": "", "recorded_by": "rae", "recorded_at": "2027-01-07T07:13:51.653Z"}]},
"/specimens/jaw/statements": {"statements": [{"id": "06647594dbd8b82b1602dd1d797380dc", "age": {"named": {"scale": "NALMA", "period": "Puercan"}}, "source": "", "recorded_by": "rae", "recorded_at": "2027-01-07T07:13:51.651Z"}]},
"/specimens/shell/statements": {"statements": [{"id": "06647594dbe858ddf79bbb8018fce96b", "age": {"older_than": "ash"}, "source": "", "recorded_by": "rae", "recorded_at": "2027-01-07T07:13:51.655Z"}]},
"/search?scale=ICS&period=Cretaceous": {"searched": {"min_ma": 66.043, "max_ma": 145.0}, "certain": [], "possible": [{"number": "shell", "description": "", "added_by": "rae", "added_at": "2027-01-07T07:13:51.649Z", "age": {"min_ma": 66.01, "max_ma": 13800.0}}]},
"/search?scale=ICS&period=Paleogene": {"searched": {"min_ma": 23.0, "max_ma": 66.043}, "certain": [{"number": "ash", "description": "", "added_by": "rae", "added_at": "2027-01-07T07:13:51.641Z", "age": {"min_ma": 66.01, "max_ma": 66.03}}, {"number": "jaw", "description": "", "added_by": "rae", "added_at": "2027-01-07T07:13:51.643Z", "age": {"min_ma": 63.0, "max_ma": 66.043}}], "possible": [{"number": "shell", "description": "", "added_by": "rae", "added_at": "2027-01-07T07:13:51.649Z", "age": {"min_ma": 66.01, "max_ma": 13800.0}}]},
"/search?scale=NALMA&period=Puercan": {"searched": {"min_ma": 63.0, "max_ma": 66.043}, "certain": [{"number": "ash", "description": "", "added_by": "rae", "added_at": "2027-01-07T07:13:51.641Z", "age": {"min_ma": 66.01, "max_ma": 66.03}}, {"number": "jaw", "description": "", "added_by": "rae", "added_at": "2027-01-07T07:13:51.643Z", "age": {"min_ma": 63.0, "max_ma": 66.043}}], "possible": [{"number": "shell", "description": "", "added_by": "rae", "added_at": "2027-01-07T07:13:51.649Z", "age": {"min_ma": 66.01, "max_ma": 13800.0}}]}
}
