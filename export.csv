Time,Email,Region,Dal,Salmon,Pie,Notes,Notes,
2027-01-04 10:00,c0@example.org,South,5,9,3,"said ""more""",,
2027-01-04 10:00,c1@example.org,North,7,10,4,,,
2027-01-04 10:00,c2@example.org,North,4,7,3,"late
1,2,3
and cold",,
2027-01-04 10:02,d@example.org,North,5, n/a ,9,,,
2027-01-04 10:03,e@example.org,South,Didn't try,2,9,,,
2027-01-04 10:04,,South,,n/a,,opened by mistake,,
2027-01-04 10:05,f@example.org
2027-01-04 10:00,c3@example.org,South,7,9,3,7,,
2027-01-04 10:00,c4@example.org,South,5,9,5,"said ""more""",,
2027-01-04 10:00,c5@example.org,North,5,7,5,"good, hot",,
2027-01-04 10:00,c6@example.org,North,5,7,5,"late
1,2,3
and cold",,
2027-01-04 10:00,c7@example.org,North,6,8,4,"late
1,2,3
and cold",,
2027-01-04 10:00,c8@example.org,South,6,9,5,"good, hot",,
2027-01-04 10:00,c9@example.org,South,4,9,6,"late
1,2,3
and cold",,
2027-01-04 10:00,c10@example.org,South,5,8,4,7,,
2027-01-04 10:00,c11@example.org,North,7,9,3,"said ""more""",,
2027-01-04 10:00,c12@example.org,North,6,7,5,,,
2027-01-04 10:00,c13@example.org,North,6,8,6,"said ""more""",,
2027-01-04 10:00,c14@example.org,North,7,9,6,,,
2027-01-04 10:00,c15@example.org,South,7,8,4,"good, hot",,
