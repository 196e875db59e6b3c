10000000 strands, 55097161 segments: 17f558870af9c601
the shares of 1 match the whole coat
the shares of 7 match the whole coat
the shares of 60 match the whole coat
cutting off the first tip changes no other angle
a hair of 50000000 segments matches the ordinary scan of it alone
refreshing 0 to 55097161 of 10000000 strands matches a new scan
refreshing 1000001 to 40000000 of 10000000 strands matches a new scan
refreshing 30000000 to 30000300 of 2 strands matches a new scan
