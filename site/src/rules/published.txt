slippers: favor 3 0 0 0
soup: favor 0 3 0 0
ironing: favor 0 0 4 0
rosette: favor 0 0 0 4
cocoa: favor 4 1 0 0
cake: favor 0 4 0 1
quilt: favor 2 0 3 0
scarves: favor 0 0 2 3
hush: repayment 6 0 0 0
feast: repayment 0 5 0 1
washer: repayment 0 0 6 0
apology: repayment 0 0 0 6
breakfast: repayment 3 3 0 0
alarm: mishap 3 0 0 0
fridge: mishap 1 3 0 0
pipe: mishap 1 0 3 0
sign: mishap 0 0 0 3
souffle: mishap 0 2 0 1
pink: mishap 0 0 2 1
doorbell: revenge 2 0 0 0
salt: revenge 0 2 0 0
socks: revenge 0 0 2 0
mustache: revenge 0 0 0 2
tuba: revenge 3 0 0 1
pie: revenge 0 2 0 1
kippers: revenge 0 1 3 0
bloomers: revenge 0 0 1 2
rooster: revenge 4 1 0 0
goat: revenge 0 4 1 0
beets: revenge 0 0 4 1
limerick: revenge 1 0 0 4
fireworks: revenge 5 0 2 0
mice: revenge 2 5 0 0
pigeons: revenge 2 0 5 0
review: revenge 0 2 0 5
Peg Lane | Marigold 3415 owed 12: doorbell kippers beets pigeons rooster | Juniper 4341 owed 9: bloomers pie review tuba goat | fridge west | rosette cocoa quilt ironing | 4 known | 2 days
Mangle Row | Damson 3115 owed 14: salt kippers goat beets mice | Quince 2331 owed 14: mustache bloomers limerick tuba rooster | alarm west | cocoa rosette soup fridge sign | 2 known | 3 days
Starch Street | Bluebell 3144 owed 7: salt pie mice tuba fireworks | Rosehip 5531 owed 33: mustache socks beets review pigeons | pipe west | soup rosette quilt apology breakfast fridge | 0 known | 3 days
Pulley Passage | Laurel 5133 owed 16: salt socks goat kippers mice | Foxglove 1342 owed 9: doorbell mustache bloomers review pigeons | fridge east | soup ironing rosette scarves washer hush souffle sign | 0 known | 4 days
Wringer Road | Saffron 5234 owed 16: socks goat beets mice pigeons | Thistle 3541 owed 21: bloomers limerick tuba review fireworks | pipe east | slippers cake soup cocoa feast apology alarm fridge | 0 known | 5 days
Line's End | Poppy 3124 owed 6: socks kippers mice beets fireworks | Indigo 2453 owed 20: doorbell mustache tuba rooster limerick | souffle east | cocoa cake quilt scarves apology hush pipe alarm | 0 known | 6 days
7th Street | Quince 1255 owed 10: doorbell mice fireworks tuba goat | Damson 3542 owed 35: mustache pigeons socks review beets | pink west | quilt scarves slippers rosette breakfast hush fridge sign | 0 known | 5 days
8th Street | Rosehip 3415 owed 13: socks kippers fireworks pigeons beets | Bluebell 2143 owed 12: salt tuba review pie mustache | pink west | rosette cocoa ironing soup apology washer souffle sign | 0 known | 3 days
9th Street | Foxglove 3443 owed 9: review doorbell bloomers tuba limerick | Laurel 4315 owed 9: goat salt pigeons kippers socks | souffle east | cocoa soup quilt slippers feast hush sign pipe | 0 known | 4 days
10th Street | Thistle 2513 owed 22: bloomers tuba beets rooster kippers | Saffron 3242 owed 14: goat review salt pie mice | alarm east | ironing cake slippers rosette washer hush fridge sign | 0 known | 4 days
11th Street | Indigo 1525 owed 12: doorbell beets rooster bloomers limerick | Poppy 3355 owed 21: mice review pie goat salt | alarm east | cake scarves quilt ironing hush washer pink sign | 0 known | 4 days
12th Street | Juniper 2335 owed 10: tuba doorbell rooster fireworks pigeons | Marigold 5232 owed 15: kippers goat bloomers limerick mustache | souffle east | rosette slippers quilt cake washer hush fridge sign | 0 known | 3 days
13th Street | Quince 1225 owed 9: fireworks doorbell beets mice pigeons | Damson 5151 owed 35: bloomers mustache salt limerick pie | alarm west | ironing cake quilt scarves apology washer pink pipe | 0 known | 5 days
14th Street | Rosehip 4111 owed 14: limerick socks bloomers goat beets | Bluebell 1324 owed 15: fireworks tuba doorbell pigeons rooster | fridge west | slippers quilt rosette cocoa washer apology sign alarm | 0 known | 3 days
15th Street | Foxglove 2252 owed 17: review beets pie bloomers limerick | Laurel 1155 owed 12: kippers mice salt pigeons goat | fridge west | cocoa rosette soup quilt apology breakfast souffle pipe | 0 known | 4 days
16th Street | Thistle 4425 owed 22: bloomers kippers beets socks pigeons | Saffron 1154 owed 15: pie rooster doorbell mustache limerick | alarm west | soup ironing cake rosette breakfast apology fridge pink | 0 known | 5 days
17th Street | Indigo 4532 owed 14: beets mustache review bloomers limerick | Poppy 3234 owed 15: tuba pie rooster kippers fireworks | pipe west | ironing cake scarves soup breakfast washer sign pink | 0 known | 5 days
18th Street | Juniper 1243 owed 23: mustache doorbell bloomers pie tuba | Marigold 2415 owed 13: fireworks beets socks kippers pigeons | fridge east | cake quilt cocoa ironing washer apology pipe pink | 0 known | 4 days
19th Street | Quince 1451 owed 21: mustache fireworks tuba limerick rooster | Damson 3214 owed 10: pie socks mice pigeons kippers | fridge east | rosette scarves slippers quilt feast washer alarm pink | 0 known | 4 days
20th Street | Rosehip 4134 owed 21: goat mice pie kippers pigeons | Bluebell 2541 owed 9: review mustache doorbell tuba limerick | pipe west | cake cocoa quilt slippers washer apology alarm souffle | 0 known | 4 days
21st Street | Foxglove 1451 owed 5: rooster review mustache pigeons bloomers | Laurel 2155 owed 25: pie goat salt kippers mice | alarm east | quilt scarves soup cake washer breakfast sign pipe | 0 known | 5 days
22nd Street | Thistle 4251 owed 10: salt pie mice goat limerick | Saffron 2424 owed 16: rooster fireworks socks tuba beets | pink east | cake slippers cocoa scarves washer feast sign fridge | 0 known | 3 days
23rd Street | Indigo 4253 owed 6: review limerick pie mice mustache | Poppy 4534 owed 20: socks pigeons fireworks kippers beets | sign east | ironing rosette soup quilt hush breakfast fridge souffle | 0 known | 5 days
24th Street | Juniper 4244 owed 18: salt mice review goat pie | Marigold 1434 owed 6: rooster bloomers tuba beets socks | sign west | ironing rosette scarves quilt hush breakfast alarm fridge | 0 known | 4 days
25th Street | Quince 3253 owed 24: beets pie limerick mustache goat | Damson 2554 owed 10: pigeons tuba fireworks rooster doorbell | pink west | scarves soup quilt cake feast hush souffle sign | 0 known | 5 days
26th Street | Rosehip 2513 owed 30: kippers beets socks fireworks pigeons | Bluebell 1351 owed 9: pie mice doorbell rooster salt | pink west | quilt scarves soup cocoa washer hush pipe sign | 0 known | 5 days
27th Street | Foxglove 2554 owed 18: mice fireworks doorbell pigeons rooster | Laurel 5452 owed 11: pie kippers limerick mustache review | fridge west | soup cake cocoa quilt hush apology souffle pink | 0 known | 3 days
28th Street | Thistle 3135 owed 13: kippers rooster pigeons pie mice | Saffron 4431 owed 19: beets tuba bloomers review limerick | pipe east | cocoa quilt scarves rosette breakfast washer sign pink | 0 known | 3 days
29th Street | Indigo 2142 owed 24: mice goat tuba pie limerick | Poppy 5522 owed 21: bloomers pigeons beets socks kippers | pink west | quilt slippers cake ironing breakfast hush pipe fridge | 0 known | 5 days
30th Street | Juniper 5135 owed 21: mice goat rooster review salt | Marigold 5514 owed 11: fireworks mustache beets pigeons tuba | souffle west | cocoa ironing cake slippers feast hush fridge sign | 0 known | 3 days
31st Street | Quince 4432 owed 15: socks kippers bloomers beets review | Damson 1344 owed 9: rooster goat tuba pigeons salt | pipe west | soup slippers scarves cake hush washer alarm pink | 0 known | 3 days
32nd Street | Rosehip 4422 owed 10: mustache bloomers doorbell tuba rooster | Bluebell 5315 owed 6: goat beets mice salt pigeons | alarm east | scarves soup slippers rosette breakfast hush pipe fridge | 0 known | 3 days
33rd Street | Foxglove 4513 owed 29: limerick kippers review beets mustache | Laurel 1555 owed 8: mice doorbell fireworks rooster tuba | pipe west | scarves quilt cocoa ironing washer feast sign alarm | 0 known | 4 days
34th Street | Thistle 1352 owed 10: goat rooster pie mice salt | Saffron 1421 owed 8: limerick fireworks kippers tuba mustache | sign west | cake quilt slippers scarves feast apology alarm fridge | 0 known | 5 days
35th Street | Indigo 2114 owed 13: kippers salt rooster goat pigeons | Poppy 2242 owed 10: mustache bloomers tuba limerick review | fridge east | ironing soup cocoa scarves washer apology sign pipe | 0 known | 3 days
36th Street | Juniper 5155 owed 10: goat pie salt mice kippers | Marigold 1553 owed 24: beets bloomers limerick mustache doorbell | fridge west | soup quilt scarves slippers hush washer pipe souffle | 0 known | 3 days
37th Street | Quince 4352 owed 8: pie mice doorbell tuba salt | Damson 5431 owed 8: limerick mustache kippers pigeons socks | pink west | soup ironing cake scarves washer hush pipe fridge | 0 known | 3 days
38th Street | Rosehip 5223 owed 5: beets kippers salt pie limerick | Bluebell 2524 owed 17: tuba doorbell pigeons rooster fireworks | pipe east | ironing scarves cake cocoa apology washer pink sign | 0 known | 4 days
39th Street | Foxglove 5251 owed 12: mustache pie review bloomers limerick | Laurel 1115 owed 27: doorbell goat tuba beets salt | fridge east | cocoa scarves rosette quilt feast hush pipe sign | 0 known | 4 days
40th Street | Thistle 4532 owed 6: socks goat mustache limerick kippers | Saffron 2543 owed 7: fireworks doorbell mice rooster tuba | souffle west | scarves cake rosette quilt apology hush pipe fridge | 0 known | 4 days
41st Street | Indigo 5341 owed 13: limerick review mustache goat salt | Poppy 1415 owed 15: pigeons kippers socks mice fireworks | souffle west | ironing scarves cake slippers breakfast hush alarm pipe | 0 known | 3 days
42nd Street | Juniper 4415 owed 16: beets kippers bloomers socks pigeons | Marigold 1144 owed 13: limerick tuba mice doorbell salt | pink west | scarves slippers ironing cocoa apology breakfast alarm sign | 0 known | 5 days
43rd Street | Quince 1144 owed 18: doorbell review tuba goat salt | Damson 2413 owed 17: limerick beets bloomers fireworks pigeons | souffle east | scarves rosette slippers cocoa hush feast pink fridge | 0 known | 5 days
44th Street | Rosehip 4414 owed 14: doorbell fireworks kippers beets socks | Bluebell 5432 owed 11: mustache limerick bloomers pie review | fridge east | slippers cocoa ironing quilt feast washer pipe souffle | 0 known | 5 days
45th Street | Foxglove 5431 owed 23: salt goat kippers pie mustache | Laurel 1535 owed 14: doorbell pigeons tuba mice rooster | fridge west | scarves rosette slippers ironing apology feast alarm pink | 0 known | 3 days
46th Street | Thistle 1131 owed 9: pie limerick tuba salt doorbell | Saffron 5311 owed 9: socks beets kippers bloomers pigeons | fridge west | cake soup quilt slippers breakfast hush pink alarm | 0 known | 3 days
47th Street | Indigo 1235 owed 5: goat salt fireworks pie tuba | Poppy 2523 owed 20: beets mustache limerick socks pigeons | alarm east | ironing quilt cocoa rosette breakfast hush fridge sign | 0 known | 4 days
48th Street | Juniper 4511 owed 15: mustache beets pigeons limerick fireworks | Marigold 4235 owed 22: rooster mice pie goat salt | pink east | cocoa ironing scarves cake apology breakfast fridge souffle | 0 known | 4 days
49th Street | Quince 3322 owed 7: tuba kippers socks bloomers doorbell | Damson 5151 owed 15: goat mice limerick salt pie | sign east | slippers quilt soup scarves breakfast apology fridge pink | 0 known | 4 days
50th Street | Rosehip 4431 owed 24: tuba limerick bloomers review mustache | Bluebell 4125 owed 8: pie salt kippers pigeons goat | alarm east | ironing cocoa scarves cake apology feast pipe sign | 0 known | 4 days
51st Street | Foxglove 1335 owed 17: rooster goat tuba mice doorbell | Laurel 5413 owed 5: kippers bloomers beets mustache pigeons | sign east | ironing soup rosette cake hush washer fridge souffle | 0 known | 4 days
52nd Street | Thistle 5432 owed 7: limerick beets tuba mustache bloomers | Saffron 5234 owed 9: goat salt rooster mice pie | pipe west | rosette scarves ironing cocoa washer hush souffle sign | 0 known | 5 days
53rd Street | Indigo 1553 owed 10: doorbell pigeons rooster tuba fireworks | Poppy 5252 owed 38: pie goat kippers mustache beets | pink east | cake scarves slippers rosette feast breakfast fridge alarm | 0 known | 5 days
54th Street | Juniper 4541 owed 9: review pie tuba bloomers mustache | Marigold 4534 owed 6: pigeons goat socks beets kippers | pipe east | cocoa scarves cake slippers breakfast apology pink fridge | 0 known | 3 days
55th Street | Quince 4512 owed 5: review tuba beets bloomers limerick | Damson 4315 owed 9: pie rooster goat mice kippers | alarm east | cake quilt slippers rosette feast apology pink sign | 0 known | 3 days
56th Street | Rosehip 4414 owed 11: rooster pigeons goat kippers mice | Bluebell 5511 owed 10: limerick mustache beets pie bloomers | alarm east | scarves ironing cake quilt apology hush souffle pink | 0 known | 3 days
57th Street | Foxglove 2224 owed 10: pigeons doorbell tuba fireworks rooster | Laurel 4121 owed 12: beets bloomers salt pie mustache | fridge west | cocoa soup quilt scarves breakfast feast pipe alarm | 0 known | 5 days
58th Street | Thistle 4313 owed 8: limerick bloomers tuba kippers pigeons | Saffron 5123 owed 9: pie mice review goat salt | alarm west | slippers cake rosette quilt feast washer fridge sign | 0 known | 4 days
59th Street | Indigo 4315 owed 8: salt bloomers mice pigeons beets | Poppy 2454 owed 20: limerick rooster mustache tuba fireworks | souffle east | slippers cake scarves quilt breakfast washer alarm pink | 0 known | 3 days
60th Street | Juniper 1154 owed 5: doorbell goat tuba kippers pigeons | Marigold 3352 owed 15: limerick review bloomers mustache beets | souffle east | slippers quilt rosette ironing hush feast pipe alarm | 0 known | 4 days
61st Street | Quince 4134 owed 22: beets kippers pie socks salt | Damson 2541 owed 16: review mustache limerick doorbell tuba | alarm east | rosette soup ironing cake washer hush sign pipe | 0 known | 5 days
62nd Street | Rosehip 5511 owed 10: bloomers beets mustache review limerick | Bluebell 4213 owed 13: doorbell pie tuba pigeons mice | pink east | rosette cake ironing quilt washer feast pipe sign | 0 known | 4 days
63rd Street | Foxglove 1155 owed 5: kippers pie doorbell goat tuba | Laurel 4453 owed 18: review limerick mustache beets bloomers | souffle east | quilt scarves rosette ironing apology hush alarm pipe | 0 known | 4 days
64th Street | Thistle 5351 owed 18: mustache pie bloomers tuba review | Saffron 5335 owed 8: goat socks kippers pigeons fireworks | alarm west | cake soup cocoa ironing hush apology souffle pipe | 0 known | 3 days
65th Street | Indigo 2542 owed 19: rooster fireworks mice limerick bloomers | Poppy 5425 owed 10: salt beets goat socks kippers | pink west | cocoa rosette scarves soup feast breakfast alarm sign | 0 known | 4 days
66th Street | Juniper 5225 owed 10: beets fireworks mice salt socks | Marigold 4353 owed 21: tuba mustache rooster bloomers limerick | pipe east | slippers ironing soup scarves washer feast alarm sign | 0 known | 4 days
67th Street | Quince 2143 owed 8: goat pie mice salt rooster | Damson 2321 owed 10: review mustache fireworks socks bloomers | pipe east | rosette ironing scarves slippers feast breakfast alarm souffle | 0 known | 5 days
68th Street | Rosehip 5143 owed 11: mice limerick bloomers salt goat | Bluebell 2335 owed 22: tuba pigeons socks rooster kippers | souffle east | cocoa soup slippers quilt washer apology pipe sign | 0 known | 5 days
69th Street | Foxglove 3432 owed 8: tuba salt rooster pie review | Laurel 5512 owed 17: bloomers kippers socks pigeons beets | sign east | rosette cocoa cake ironing washer breakfast pink fridge | 0 known | 4 days
70th Street | Thistle 4115 owed 20: goat pie salt kippers mice | Saffron 3411 owed 9: bloomers fireworks pigeons limerick review | pipe west | rosette ironing quilt soup breakfast washer fridge souffle | 0 known | 5 days
71st Street | Indigo 2251 owed 13: rooster mustache review doorbell fireworks | Poppy 3143 owed 6: kippers goat salt pigeons beets | pink east | cake ironing cocoa rosette feast apology fridge souffle | 0 known | 4 days
72nd Street | Juniper 2355 owed 14: mice fireworks salt tuba doorbell | Marigold 5513 owed 18: beets limerick bloomers socks kippers | pipe east | cake slippers soup ironing apology hush sign pink | 0 known | 4 days
73rd Street | Quince 1535 owed 34: tuba doorbell fireworks rooster pigeons | Damson 5332 owed 6: beets bloomers salt review mustache | fridge west | quilt soup ironing cocoa hush breakfast sign alarm | 0 known | 5 days
74th Street | Rosehip 2242 owed 14: tuba pie doorbell mice goat | Bluebell 3411 owed 27: mustache bloomers kippers review beets | fridge east | scarves soup quilt ironing washer feast sign souffle | 0 known | 5 days
75th Street | Foxglove 5243 owed 6: salt goat pie mice rooster | Laurel 5533 owed 18: beets socks pigeons fireworks bloomers | alarm east | ironing cocoa cake quilt breakfast feast pipe fridge | 0 known | 4 days
76th Street | Thistle 5234 owed 7: goat pie mice salt review | Saffron 3523 owed 8: mustache tuba socks pigeons beets | alarm east | ironing quilt slippers scarves feast washer souffle fridge | 0 known | 4 days
77th Street | Indigo 1555 owed 14: doorbell mice limerick rooster tuba | Poppy 3535 owed 6: socks bloomers pigeons beets goat | souffle east | ironing soup cocoa quilt washer apology fridge alarm | 0 known | 4 days
78th Street | Juniper 4233 owed 6: socks kippers mice salt beets | Marigold 1541 owed 11: limerick rooster review doorbell bloomers | sign east | cocoa scarves rosette cake breakfast washer alarm pipe | 0 known | 3 days
79th Street | Quince 1414 owed 17: pigeons kippers doorbell salt goat | Damson 5511 owed 10: review limerick beets pie mustache | fridge west | ironing quilt scarves slippers breakfast washer alarm pink | 0 known | 4 days
80th Street | Rosehip 1354 owed 13: fireworks pigeons rooster doorbell tuba | Bluebell 4141 owed 9: review kippers socks mice limerick | pink east | cake scarves rosette slippers breakfast hush souffle fridge | 0 known | 4 days
81st Street | Foxglove 2151 owed 11: review bloomers mice limerick pie | Laurel 3133 owed 10: socks goat pigeons kippers beets | pink east | rosette slippers ironing soup apology washer alarm sign | 0 known | 4 days
82nd Street | Thistle 5152 owed 11: pie goat kippers mice review | Saffron 4451 owed 14: tuba doorbell pigeons beets fireworks | pipe west | scarves cake rosette soup feast apology pink alarm | 0 known | 5 days
83rd Street | Indigo 3221 owed 16: salt pie rooster tuba mustache | Poppy 3414 owed 9: pigeons socks kippers beets fireworks | pipe west | ironing scarves cocoa quilt feast breakfast sign alarm | 0 known | 5 days
84th Street | Juniper 5525 owed 32: kippers beets fireworks goat socks | Marigold 4551 owed 9: pie bloomers review limerick rooster | pipe west | quilt scarves ironing slippers hush washer souffle sign | 0 known | 4 days
85th Street | Quince 4525 owed 15: socks fireworks bloomers pigeons beets | Damson 3254 owed 17: mice rooster pie review tuba | sign east | quilt rosette soup cake hush feast souffle fridge | 0 known | 5 days
86th Street | Rosehip 5522 owed 8: review mustache tuba limerick beets | Bluebell 5325 owed 8: mice salt rooster kippers pie | pipe east | scarves ironing soup quilt breakfast washer alarm souffle | 0 known | 5 days
87th Street | Foxglove 4253 owed 7: bloomers mustache review limerick pie | Laurel 1235 owed 29: doorbell goat beets rooster kippers | souffle east | scarves cocoa quilt ironing breakfast apology alarm fridge | 0 known | 5 days
88th Street | Thistle 4153 owed 16: pie salt review mice goat | Saffron 2343 owed 9: bloomers kippers limerick socks rooster | alarm west | cocoa quilt rosette slippers feast apology sign pipe | 0 known | 5 days
89th Street | Indigo 2424 owed 8: rooster socks beets kippers pigeons | Poppy 3331 owed 15: goat mustache salt pie bloomers | pipe east | scarves rosette cake quilt washer feast fridge sign | 0 known | 4 days
90th Street | Juniper 2145 owed 11: rooster mice fireworks doorbell tuba | Marigold 3123 owed 6: kippers limerick mustache review bloomers | pipe east | ironing soup cocoa cake hush feast sign alarm | 0 known | 5 days
91st Street | Quince 2322 owed 10: doorbell limerick fireworks tuba review | Damson 3115 owed 10: goat pie socks beets salt | pipe west | rosette cocoa quilt soup breakfast hush pink sign | 0 known | 4 days
92nd Street | Rosehip 3443 owed 6: tuba doorbell fireworks pigeons socks | Bluebell 4252 owed 8: bloomers mice pie salt mustache | pink west | rosette soup cake cocoa washer feast alarm sign | 0 known | 3 days
93rd Street | Foxglove 1332 owed 16: pigeons doorbell fireworks tuba mice | Laurel 4421 owed 17: bloomers review mustache beets kippers | souffle west | ironing rosette cocoa slippers breakfast washer alarm fridge | 0 known | 5 days
94th Street | Thistle 1525 owed 23: tuba doorbell socks rooster bloomers | Saffron 5255 owed 10: goat salt mice pie review | pink west | cocoa ironing rosette soup washer feast sign alarm | 0 known | 4 days
95th Street | Indigo 3144 owed 11: pie tuba salt rooster kippers | Poppy 4343 owed 5: beets review limerick bloomers mustache | sign west | soup cake cocoa scarves washer hush souffle fridge | 0 known | 4 days
96th Street | Juniper 5231 owed 19: bloomers mustache kippers review pie | Marigold 3144 owed 12: fireworks mice tuba rooster goat | souffle east | soup slippers cocoa rosette washer apology pink pipe | 0 known | 5 days
97th Street | Quince 2245 owed 17: rooster goat salt pigeons doorbell | Damson 5331 owed 12: socks limerick pie beets kippers | fridge west | rosette slippers ironing quilt breakfast washer pink pipe | 0 known | 4 days
98th Street | Rosehip 4514 owed 15: pie limerick bloomers beets kippers | Bluebell 1545 owed 23: rooster mice doorbell fireworks tuba | pipe west | cocoa scarves soup rosette breakfast hush pink souffle | 0 known | 5 days
99th Street | Foxglove 3541 owed 14: limerick doorbell rooster fireworks tuba | Laurel 5131 owed 10: socks pie beets mice salt | sign east | rosette cocoa slippers cake breakfast hush fridge pink | 0 known | 4 days
100th Street | Thistle 1315 owed 18: socks fireworks rooster goat kippers | Saffron 4324 owed 12: limerick pie bloomers review mustache | pipe east | ironing cocoa slippers scarves washer apology alarm pink | 0 known | 5 days
conjurer: Conjurer Avenue | Aster 3113 owed 14: goat pigeons bloomers pie socks | Tansy 1243 owed 6: limerick doorbell rooster tuba fireworks | pink west | ironing scarves cocoa washer alarm sign | 0 known | 3 days | fair, fair, fair, fair, fair, fair, fair
umbrella: Umbrella Avenue | Sorrel 1334 owed 5: tuba rooster fireworks limerick beets | Lupin 5144 owed 19: pie review mice salt goat | sign east | slippers cocoa quilt hush pipe alarm | 0 known | 3 days | fair, rain, fair, fair, fair, fair, rain
windmill: Windmill Avenue | Teasel 4155 owed 15: mice goat rooster kippers salt | Campion 4351 owed 15: bloomers beets limerick review tuba | souffle east | cocoa rosette slippers soup hush apology pink sign | 0 known | 4 days | wind from west, fair, wind from west, wind from east, fair, fair, fair
playhouse: Playhouse Avenue | Dahlia 1135 owed 7: fireworks doorbell tuba rooster mice | Fennel 3125 owed 10: goat beets pigeons socks bloomers | sign east | ironing soup rosette scarves hush feast souffle pipe | 0 known | 4 days | fair and east out, fair, fair and east out, fair, fair, fair, fair and west out
weathervane: Weathervane Avenue | Hollyhock 3143 owed 11: goat salt mice rooster pie | Larkspur 3312 owed 18: fireworks kippers limerick review bloomers | sign east | ironing rosette soup cake breakfast hush pipe alarm | 0 known | 5 days | fair, fair and east out, fair and west out, rain, wind from east, rain, fair
barometer: Barometer Avenue | Myrtle 4234 owed 8: socks pigeons goat beets kippers | Zinnia 2241 owed 17: pie mustache rooster mice review | fridge east | cocoa scarves cake slippers washer feast sign alarm | 0 known | 5 days | wind from east and east out, rain, wind from west, fair, fair, fair, fair
puddle: Puddle Avenue | Clover 2345 owed 16: rooster doorbell goat tuba fireworks | Peony 4431 owed 26: socks beets bloomers pigeons pie | alarm east | ironing quilt rosette cocoa apology breakfast pink sign | 0 known | 5 days | fair and west out, fair, rain, wind from east, fair, rain, rain and east out
kite: Kite Avenue | Yarrow 1442 owed 10: doorbell bloomers rooster pigeons mustache | Iris 4135 owed 24: beets pie mice goat salt | pink east | rosette quilt ironing scarves apology washer sign alarm | 0 known | 6 days | fair, wind from west and east out, wind from east, fair, wind from west, rain, fair and west out
bandstand: Bandstand Avenue | Orchid 5434 owed 28: fireworks pigeons socks kippers beets | Nettle 5241 owed 5: goat limerick pie mice bloomers | souffle west | quilt ironing rosette slippers breakfast apology pipe fridge | 0 known | 6 days | rain, rain, fair and east out, wind from east and west out, fair and east out, fair, fair
chimney: Chimney Avenue | Hazel 3321 owed 9: limerick bloomers tuba pie review | Gentian 2315 owed 24: rooster goat doorbell kippers mice | alarm west | ironing rosette cocoa quilt breakfast apology souffle sign | 0 known | 6 days | fair, wind from east, fair, rain and east out, rain and west out, wind from west, fair
thunder: Thunder Avenue | Bramble 4124 owed 17: beets mice salt review kippers | Willow 1433 owed 22: fireworks bloomers tuba doorbell pigeons | souffle east | scarves slippers cocoa rosette feast breakfast fridge sign | 0 known | 7 days | wind from west and east out, wind from east and east out, fair, fair, fair, rain and west out, fair
rainbow: Rainbow Avenue | Primrose 2352 owed 6: kippers salt fireworks goat pie | Heather 3551 owed 14: limerick mustache beets bloomers review | pipe west | cake cocoa quilt ironing feast apology sign souffle | 0 known | 7 days | wind from west, rain, fair, wind from east and east out, wind from east and west out, fair, rain and west out
