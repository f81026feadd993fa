id,title,artists,length
s1,Borrowed Signal,Ada Marsh,5:15
s2,Paper Echo,Bo Linden,3:31
s3,Quiet Morning,June Almond,3:52
s4,Northern Signal,Cy Okafor,3:57
s5,Silver Signal,Dizzy Harbor; Ada Marsh,3:22
s6,Midnight River,Elm & Ember,4:32
s7,Distant Rain,Flo Navarro,5:01
s8,Summer Garden,Glass Orchard,4:19
s9,Midnight Echo,Hana Reyes,5:09
s10,Electric Window,Ivo Brandt,4:06
s11,Broken Window,Juniper Line,3:17
s12,Midnight Rain,Kit Solano,4:56
s13,Summer Morning,Lantern Club,2:58
s14,Golden Signal,Mina Ferreira; Low Tide Radio,5:08
s15,Silver Window,Night Ferry,4:25
s16,Midnight Dance,Otis Vane,4:26
s17,Quiet Avenue,Pilot Light,4:27
s18,Quiet Window,Quinn Abara,4:25
s19,Midnight Morning,Rust Belt Choir,3:11
s20,Restless Letters,Sable Coast,4:48
s21,Midnight Window,Tomás Vela,4:27
s22,Broken Highway,Uma Lindqvist,3:00
s23,Quiet Echo,Velvet Acre; Lantern Club,3:02
s24,Midnight Highway,Wren Halloway,3:38
s25,Broken River,Xavi Moreau,4:37
s26,Paper Morning,Yard Sale Kings,3:26
s27,Restless Highway,Zoë Achterberg,3:13
s28,Northern Weather,North Platform,4:12
s29,Northern Skyline,Marigold Static,5:18
s30,Distant Morning,Second Shift,2:58
s31,Wild River,Low Tide Radio,3:11
s32,Broken Weather,Copper Finch; Ada Marsh,5:10
s33,Slow Signal,Dev Malhotra,3:23
s34,Distant Garden,Ines Corvo,5:02
s35,Distant Window,The Late Trains,3:10
s36,Restless Rain,Salt Meadow,4:18
s37,Silver Garden,Noor Haddad,2:51
s38,Broken Hearts,Blue Almanac,3:03
s39,Paper Skyline,Petra Wolde,3:38
s40,Borrowed River,Harbor Mice,4:21
s41,Wild Echo,Ada Marsh; Juniper Line,3:49
s42,Paper Dance,Bo Linden,4:13
s43,Summer Signal,June Almond,5:19
s44,Paper Hearts,Cy Okafor,4:18
s45,Broken Skyline,Dizzy Harbor,4:46
s46,Borrowed Dance,Elm & Ember,3:16
s47,Broken Morning,Flo Navarro,3:14
s48,Neon Skyline,Glass Orchard,4:49
s49,Golden River,Hana Reyes,4:44
s50,Midnight Signal,Ivo Brandt; Copper Finch,4:48
s51,Broken Dance,Juniper Line,4:04
s52,Neon Garden,Kit Solano,3:06
s53,Northern Window,Lantern Club,3:21
s54,Golden Skyline,Mina Ferreira,3:11
s55,Electric Garden,Night Ferry,4:12
s56,Distant Letters,Otis Vane,3:52
s57,Broken Rain,Pilot Light,4:47
s58,Midnight Hearts,Quinn Abara,3:26
s59,Wild Morning,Rust Belt Choir; The Late Trains,2:50
s60,Slow Garden,Sable Coast,3:37
s61,Northern River,Tomás Vela,5:00
s62,Golden Echo,Uma Lindqvist,4:17
s63,Summer Highway,Velvet Acre,3:22
s64,Summer Echo,Wren Halloway,5:04
s65,Quiet Garden,Xavi Moreau,2:51
s66,Borrowed Echo,Yard Sale Kings,5:00
s67,Last Weather,Zoë Achterberg,4:01
s68,Slow Window,North Platform; Elm & Ember,3:51
s69,Last River,Marigold Static,4:57
s70,Electric Dance,Second Shift,4:18
s71,Borrowed Skyline,Low Tide Radio,3:27
s72,Restless Weather,Copper Finch,4:16
s73,Neon Weather,Dev Malhotra,3:42
s74,Restless Skyline,Ines Corvo,5:01
s75,Midnight Skyline,The Late Trains,5:03
s76,Slow Echo,Salt Meadow,4:53
s77,Broken Avenue,Noor Haddad; Uma Lindqvist,3:42
s78,Summer Dance,Blue Almanac,3:34
s79,Summer Rain,Petra Wolde,3:46
s80,Electric Morning,Harbor Mice,4:27
s81,Last Hearts,Ada Marsh,3:43
s82,Borrowed Morning,Bo Linden,3:36
s83,Distant Dance,June Almond,4:57
s84,Neon Signal,Cy Okafor,4:51
s85,Summer Letters,Dizzy Harbor,4:16
s86,Slow Highway,Elm & Ember; Bo Linden,2:52
s87,Golden Rain,Flo Navarro,3:56
s88,Northern Garden,Glass Orchard,4:45
s89,Distant Signal,Hana Reyes,3:51
s90,Last Avenue,Ivo Brandt,3:34
s91,Neon Avenue,Juniper Line,5:19
s92,Silver Echo,Kit Solano,4:13
s93,Midnight Letters,Lantern Club,4:39
s94,Neon Morning,Mina Ferreira,4:14
s95,Slow Avenue,Night Ferry; Xavi Moreau,3:05
s96,Electric Letters,Otis Vane,3:41
s97,Wild Rain,Pilot Light,3:11
s98,Slow Hearts,Quinn Abara,3:43
s99,Quiet River,Rust Belt Choir,4:45
s100,Restless Hearts,Sable Coast,3:35
s101,Silver Dance,Tomás Vela,4:11
s102,Summer Weather,Uma Lindqvist,3:37
s103,Slow Letters,Velvet Acre,4:48
s104,Last Dance,Wren Halloway; Ada Marsh,4:47
s105,Slow Morning,Xavi Moreau,4:13
s106,Restless River,Yard Sale Kings,3:06
s107,Summer Hearts,Zoë Achterberg,3:15
s108,Electric Highway,North Platform,4:24
s109,Last Garden,Marigold Static,3:36
s110,Silver Weather,Second Shift,4:47
s111,Distant River,Low Tide Radio,3:30
s112,Last Letters,Copper Finch,4:36
s113,Paper Garden,Dev Malhotra; Uma Lindqvist,3:07
s114,Distant Avenue,Ines Corvo,4:26
s115,Slow River,The Late Trains,4:43
s116,Distant Highway,Salt Meadow,4:27
s117,Quiet Weather,Noor Haddad,3:06
s118,Wild Highway,Blue Almanac,3:25
s119,Slow Rain,Petra Wolde,3:28
s120,Electric Weather,Harbor Mice,3:17
s121,Golden Weather,Ada Marsh,2:52
s122,Northern Highway,Bo Linden; Juniper Line,5:16
s123,Golden Hearts,June Almond,4:44
s124,Silver Hearts,Cy Okafor,3:22
s125,Restless Morning,Dizzy Harbor,5:17
s126,Golden Morning,Elm & Ember,4:46
s127,Midnight Weather,Flo Navarro,4:14
s128,Neon Echo,Glass Orchard,3:24
s129,Distant Hearts,Hana Reyes,5:05
s130,Broken Signal,Ivo Brandt,5:05
s131,Neon Window,Juniper Line; Hana Reyes,2:50
s132,Midnight Avenue,Kit Solano,2:48
s133,Last Echo,Lantern Club,3:11
s134,Distant Echo,Mina Ferreira,4:59
s135,Wild Hearts,Night Ferry,3:20
s136,Golden Dance,Otis Vane,4:36
s137,Electric River,Pilot Light,3:34
s138,Electric Echo,Quinn Abara,3:39
s139,Summer Skyline,Rust Belt Choir,2:52
s140,Electric Avenue,Sable Coast; Pilot Light,3:39
s141,Quiet Dance,Tomás Vela,3:59
s142,Golden Window,Uma Lindqvist,4:53
s143,Borrowed Rain,Velvet Acre,3:46
s144,Paper Weather,Wren Halloway,5:15
s145,Wild Window,Xavi Moreau,4:08
s146,Golden Avenue,Yard Sale Kings,3:51
s147,Borrowed Garden,Zoë Achterberg,5:04
s148,Summer River,North Platform,4:32
s149,Golden Garden,Marigold Static; Hana Reyes,3:00
s150,Quiet Rain,Second Shift,4:15
s151,Neon Hearts,Low Tide Radio,4:42
s152,Paper Highway,Copper Finch,5:14
s153,Summer Avenue,Dev Malhotra,4:57
s154,Neon River,Ines Corvo,4:32
s155,Wild Signal,The Late Trains,4:53
s156,Borrowed Highway,Salt Meadow,3:18
s157,Borrowed Hearts,Noor Haddad,5:01
s158,Restless Garden,Blue Almanac; Ivo Brandt,4:59
s159,Silver Highway,Petra Wolde,4:55
s160,Broken Echo,Harbor Mice,2:49
