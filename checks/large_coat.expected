10000000 strands, 55097161 segments: 17f558870af9c601
the shares of 1 match the whole coat
the shares of 7 match the whole coat
the shares of 60 match the whole coat
cutting off the first tip changes no other angle
a hair of 50000000 segments matches the ordinary scan of it alone
