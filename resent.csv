Time,Email,Region,Dal,Salmon,Pie,Notes
2027-01-04 10:00,ada@example.org,North,9,2,5,
2027-01-04 10:01,ben@example.org,North,5,9,3,"good, hot"
2027-01-04 10:02,cy@example.org,South,n/a,8,4,
2027-01-04 10:02,di@example.org,South,6,9,4,
2027-01-05 08:00,eve@example.org,South,5,8,5,second try
2027-01-04 10:04,eve@example.org,North,8,1,9,
2027-01-04 10:05,flo@example.org,West,3,2,9,
2027-01-04 10:06,gus@example.org,North,6,8,2,
2027-01-04 10:07,hal@example.org,North,7,10,6,
2027-01-04 10:08,ivy@example.org,North,4,7,5,
2027-01-04 10:09,jo@example.org,South,4,6,3,
2027-01-04 10:10,kit@example.org,North,6,9,4,
2027-01-04 10:11,lee@example.org,North,5,7,4,
2027-01-04 10:12,max@example.org,North,5,,4,
2027-01-04 11:30,ada@example.org,North,5,9,2,"I had the scale
upside down"
2027-01-04 12:00,cy@example.org,South,6,8,4,
2027-01-06 09:15,flo@example.org,North,4,9,3,moved
