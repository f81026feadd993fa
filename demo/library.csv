id,title,artists,length,categories
s1,Borrowed Signal,Ada Marsh,5:15,hit;pop
s2,Paper Echo,Bo Linden,3:31,gold
s3,Quiet Morning,June Almond,3:52,hit;rock
s4,Northern Signal,Cy Okafor,3:57,hit;pop
s5,Silver Signal,Dizzy Harbor; Ada Marsh,3:22,gold;calm
s6,Midnight River,Elm & Ember,4:32,hit;rock;calm
s7,Distant Rain,Flo Navarro,5:01,hit;pop
s8,Summer Garden,Glass Orchard,4:19,gold
s9,Midnight Echo,Hana Reyes,5:09,hit;rock
s10,Electric Window,Ivo Brandt,4:06,hit;pop
s11,Broken Window,Juniper Line,3:17,gold
s12,Midnight Rain,Kit Solano,4:56,hit;rock
s13,Summer Morning,Lantern Club,2:58,hit;pop
s14,Golden Signal,Mina Ferreira; Low Tide Radio,5:08,gold
s15,Silver Window,Night Ferry,4:25,hit;rock
s16,Midnight Dance,Otis Vane,4:26,hit;pop;calm
s17,Quiet Avenue,Pilot Light,4:27,gold;calm
s18,Quiet Window,Quinn Abara,4:25,hit;rock
s19,Midnight Morning,Rust Belt Choir,3:11,hit;pop
s20,Restless Letters,Sable Coast,4:48,gold
s21,Midnight Window,Tomás Vela,4:27,hit;rock
s22,Broken Highway,Uma Lindqvist,3:00,hit;pop
s23,Quiet Echo,Velvet Acre; Lantern Club,3:02,gold
s24,Midnight Highway,Wren Halloway,3:38,hit;rock
s25,Broken River,Xavi Moreau,4:37,hit;pop
s26,Paper Morning,Yard Sale Kings,3:26,gold;calm
s27,Restless Highway,Zoë Achterberg,3:13,hit;rock
s28,Northern Weather,North Platform,4:12,hit;pop
s29,Northern Skyline,Marigold Static,5:18,gold;calm
s30,Distant Morning,Second Shift,2:58,hit;rock
s31,Wild River,Low Tide Radio,3:11,hit;pop
s32,Broken Weather,Copper Finch; Ada Marsh,5:10,gold
s33,Slow Signal,Dev Malhotra,3:23,hit;rock
s34,Distant Garden,Ines Corvo,5:02,hit;pop
s35,Distant Window,The Late Trains,3:10,gold
s36,Restless Rain,Salt Meadow,4:18,hit;rock;calm
s37,Silver Garden,Noor Haddad,2:51,hit;pop
s38,Broken Hearts,Blue Almanac,3:03,gold
s39,Paper Skyline,Petra Wolde,3:38,hit;rock
s40,Borrowed River,Harbor Mice,4:21,hit;pop
s41,Wild Echo,Ada Marsh; Juniper Line,3:49,hit;pop
s42,Paper Dance,Bo Linden,4:13,gold
s43,Summer Signal,June Almond,5:19,hit;rock
s44,Paper Hearts,Cy Okafor,4:18,hit;pop
s45,Broken Skyline,Dizzy Harbor,4:46,gold;calm
s46,Borrowed Dance,Elm & Ember,3:16,hit;rock;calm
s47,Broken Morning,Flo Navarro,3:14,hit;pop
s48,Neon Skyline,Glass Orchard,4:49,gold
s49,Golden River,Hana Reyes,4:44,hit;rock
s50,Midnight Signal,Ivo Brandt; Copper Finch,4:48,hit;pop
s51,Broken Dance,Juniper Line,4:04,gold
s52,Neon Garden,Kit Solano,3:06,hit;rock
s53,Northern Window,Lantern Club,3:21,hit;pop
s54,Golden Skyline,Mina Ferreira,3:11,gold
s55,Electric Garden,Night Ferry,4:12,rock
s56,Distant Letters,Otis Vane,3:52,pop;calm
s57,Broken Rain,Pilot Light,4:47,gold;calm
s58,Midnight Hearts,Quinn Abara,3:26,rock
s59,Wild Morning,Rust Belt Choir; The Late Trains,2:50,pop
s60,Slow Garden,Sable Coast,3:37,gold
s61,Northern River,Tomás Vela,5:00,rock
s62,Golden Echo,Uma Lindqvist,4:17,pop
s63,Summer Highway,Velvet Acre,3:22,gold
s64,Summer Echo,Wren Halloway,5:04,rock
s65,Quiet Garden,Xavi Moreau,2:51,pop
s66,Borrowed Echo,Yard Sale Kings,5:00,gold;calm
s67,Last Weather,Zoë Achterberg,4:01,rock
s68,Slow Window,North Platform; Elm & Ember,3:51,pop
s69,Last River,Marigold Static,4:57,gold;calm
s70,Electric Dance,Second Shift,4:18,rock
s71,Borrowed Skyline,Low Tide Radio,3:27,pop
s72,Restless Weather,Copper Finch,4:16,gold
s73,Neon Weather,Dev Malhotra,3:42,rock
s74,Restless Skyline,Ines Corvo,5:01,pop
s75,Midnight Skyline,The Late Trains,5:03,gold
s76,Slow Echo,Salt Meadow,4:53,rock;calm
s77,Broken Avenue,Noor Haddad; Uma Lindqvist,3:42,pop
s78,Summer Dance,Blue Almanac,3:34,gold
s79,Summer Rain,Petra Wolde,3:46,rock
s80,Electric Morning,Harbor Mice,4:27,pop
s81,Last Hearts,Ada Marsh,3:43,pop
s82,Borrowed Morning,Bo Linden,3:36,gold
s83,Distant Dance,June Almond,4:57,rock
s84,Neon Signal,Cy Okafor,4:51,pop
s85,Summer Letters,Dizzy Harbor,4:16,gold;calm
s86,Slow Highway,Elm & Ember; Bo Linden,2:52,rock;calm
s87,Golden Rain,Flo Navarro,3:56,pop
s88,Northern Garden,Glass Orchard,4:45,gold
s89,Distant Signal,Hana Reyes,3:51,rock
s90,Last Avenue,Ivo Brandt,3:34,pop
s91,Neon Avenue,Juniper Line,5:19,gold
s92,Silver Echo,Kit Solano,4:13,rock
s93,Midnight Letters,Lantern Club,4:39,pop
s94,Neon Morning,Mina Ferreira,4:14,gold
s95,Slow Avenue,Night Ferry; Xavi Moreau,3:05,rock
s96,Electric Letters,Otis Vane,3:41,pop;calm
s97,Wild Rain,Pilot Light,3:11,gold;calm
s98,Slow Hearts,Quinn Abara,3:43,rock
s99,Quiet River,Rust Belt Choir,4:45,pop
s100,Restless Hearts,Sable Coast,3:35,gold
s101,Silver Dance,Tomás Vela,4:11,rock
s102,Summer Weather,Uma Lindqvist,3:37,pop
s103,Slow Letters,Velvet Acre,4:48,gold
s104,Last Dance,Wren Halloway; Ada Marsh,4:47,rock
s105,Slow Morning,Xavi Moreau,4:13,pop
s106,Restless River,Yard Sale Kings,3:06,gold;calm
s107,Summer Hearts,Zoë Achterberg,3:15,rock
s108,Electric Highway,North Platform,4:24,pop
s109,Last Garden,Marigold Static,3:36,gold;calm
s110,Silver Weather,Second Shift,4:47,rock
s111,Distant River,Low Tide Radio,3:30,pop
s112,Last Letters,Copper Finch,4:36,gold
s113,Paper Garden,Dev Malhotra; Uma Lindqvist,3:07,rock
s114,Distant Avenue,Ines Corvo,4:26,pop
s115,Slow River,The Late Trains,4:43,gold
s116,Distant Highway,Salt Meadow,4:27,rock;calm
s117,Quiet Weather,Noor Haddad,3:06,pop
s118,Wild Highway,Blue Almanac,3:25,gold
s119,Slow Rain,Petra Wolde,3:28,rock
s120,Electric Weather,Harbor Mice,3:17,pop
s121,Golden Weather,Ada Marsh,2:52,pop
s122,Northern Highway,Bo Linden; Juniper Line,5:16,gold
s123,Golden Hearts,June Almond,4:44,rock
s124,Silver Hearts,Cy Okafor,3:22,pop
s125,Restless Morning,Dizzy Harbor,5:17,gold;calm
s126,Golden Morning,Elm & Ember,4:46,rock;calm
s127,Midnight Weather,Flo Navarro,4:14,pop
s128,Neon Echo,Glass Orchard,3:24,gold
s129,Distant Hearts,Hana Reyes,5:05,rock
s130,Broken Signal,Ivo Brandt,5:05,pop
s131,Neon Window,Juniper Line; Hana Reyes,2:50,gold
s132,Midnight Avenue,Kit Solano,2:48,rock
s133,Last Echo,Lantern Club,3:11,pop
s134,Distant Echo,Mina Ferreira,4:59,gold
s135,Wild Hearts,Night Ferry,3:20,rock
s136,Golden Dance,Otis Vane,4:36,pop;calm
s137,Electric River,Pilot Light,3:34,gold;calm
s138,Electric Echo,Quinn Abara,3:39,rock
s139,Summer Skyline,Rust Belt Choir,2:52,pop
s140,Electric Avenue,Sable Coast; Pilot Light,3:39,gold
s141,Quiet Dance,Tomás Vela,3:59,rock;gold
s142,Golden Window,Uma Lindqvist,4:53,pop;gold
s143,Borrowed Rain,Velvet Acre,3:46,gold
s144,Paper Weather,Wren Halloway,5:15,rock;gold
s145,Wild Window,Xavi Moreau,4:08,pop;gold
s146,Golden Avenue,Yard Sale Kings,3:51,gold;calm
s147,Borrowed Garden,Zoë Achterberg,5:04,rock;gold
s148,Summer River,North Platform,4:32,pop;gold
s149,Golden Garden,Marigold Static; Hana Reyes,3:00,gold;calm
s150,Quiet Rain,Second Shift,4:15,rock;gold
s151,Neon Hearts,Low Tide Radio,4:42,pop;gold
s152,Paper Highway,Copper Finch,5:14,gold
s153,Summer Avenue,Dev Malhotra,4:57,rock;gold
s154,Neon River,Ines Corvo,4:32,pop;gold
s155,Wild Signal,The Late Trains,4:53,gold
s156,Borrowed Highway,Salt Meadow,3:18,rock;gold;calm
s157,Borrowed Hearts,Noor Haddad,5:01,pop;gold
s158,Restless Garden,Blue Almanac; Ivo Brandt,4:59,gold
s159,Silver Highway,Petra Wolde,4:55,rock;gold
s160,Broken Echo,Harbor Mice,2:49,pop;gold
