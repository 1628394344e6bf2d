Date,Coffee,Tea,Cake
2026-01-05,12.50,8,6
2026-01-19,14,7,5
2026-01-30,11,9,7
2026-02-02,15,6,8
2026-02-16,16.50,7,9
2026-02-27,13,5,7
2026-03-02,10,8,5
2026-03-16,12,9,6
2026-03-31,9.50,10,4
2026-04-01,14,7,4
2026-04-13,15,,3
2026-04-30,13,8,5
