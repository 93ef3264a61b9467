customer,Dal,Salmon,Pie,Noodles,Salad
c0,4,6,4,4,6
c1,10,8,9,5,7
c2,4,5,4,7,6
c3,5,5,9,6,7
c4,8,8,3,7,5
c5,5,4,2,2,1
c6,8,6,7,7,6
c7,7,6,8,5,7
c8,8,9,8,7,5
c9,3,6,6,7,7
c10,6,5,9,4,5
c11,3,4,4,4,3
c12,7,3,6,6,6
c13,6,5,6,3,3
c14,6,8,5,7,4
c15,8,7,6,6,5
c16,4,2,5,6,2
c17,8,8,7,8,8
c18,9,9,6,8,6
c19,2,4,3,6,2
c20,8,9,6,7,7
c21,8,7,4,8,7
c22,4,3,7,6,1
c23,6,7,7,5,6
c24,3,2,5,3,2
c25,8,5,7,7,8
c26,6,9,7,8,7
c27,6,10,3,5,6
c28,5,9,8,5,6
c29,7,6,4,6,4
c30,4,7,6,5,3
c31,9,10,6,8,5
c32,5,5,6,3,6
c33,7,7,5,5,6
c34,7,6,6,4,7
c35,5,2,7,5,1
c36,5,8,3,4,3
c37,4,2,5,4,0
c38,4,3,1,1,4
c39,7,7,5,3,3
c40,4,4,6,2,2
c41,2,5,1,2,2
c42,6,2,8,6,7
c43,6,8,7,5,7
c44,5,5,3,4,3
c45,3,7,4,3,4
c46,5,7,4,5,5
c47,4,6,4,3,5
c48,6,6,3,2,3
c49,6,4,4,8,5
c50,8,5,6,5,5
c51,9,6,3,3,2
c52,7,9,4,7,8
c53,2,4,3,4,1
c54,4,8,4,4,4
c55,4,1,5,4,1
c56,5,5,10,10,9
c57,6,7,5,7,4
c58,8,5,4,6,8
c59,6,5,,8,7
c60,6,10,7,3,5
c61,5,6,4,4,6
c62,5,7,5,7,8
c63,5,8,4,6,5
c64,5,3,5,1,3
c65,7,9,4,5,5
c66,8,9,4,8,9
c67,8,5,5,5,2
c68,7,4,9,5,2
c69,7,9,8,7,6
c70,5,5,4,5,4
c71,9,10,7,4,6
c72,8,8,8,6,3
c73,7,5,7,6,2
c74,2,8,6,5,4
c75,7,6,6,7,9
c76,5,6,7,2,1
c77,8,9,6,10,3
c78,9,6,4,10,4
c79,8,9,9,8,5
c80,10,8,8,7,5
c81,4,6,4,3,3
c82,7,5,2,5,4
c83,6,5,3,7,4
c84,6,9,7,6,4
c85,5,5,3,2,3
c86,10,9,8,9,7
c87,3,4,3,3,2
c88,7,8,4,8,4
c89,3,3,7,4,2
c90,8,10,7,10,8
c91,9,6,8,4,8
c92,7,5,7,9,5
c93,6,7,9,8,6
c94,8,6,5,2,7
c95,5,3,2,1,0
c96,6,4,4,7,5
c97,4,5,4,4,1
c98,5,2,5,6,4
c99,2,4,4,3,3
c100,2,6,5,1,3
c101,6,5,3,5,1
c102,7,9,8,9,6
c103,5,2,4,5,1
c104,3,5,6,5,2
c105,7,6,4,8,2
c106,6,6,7,1,2
c107,7,6,3,3,5
c108,2,3,3,5,3
c109,5,8,6,9,9
c110,5,7,3,1,5
c111,3,0,3,3,1
c112,6,4,7,7,7
c113,3,5,6,3,2
c114,9,7,8,10,6
c115,3,5,3,3,4
c116,7,6,8,6,6
c117,7,5,5,4,2
c118,3,7,7,5,4
c119,2,2,,3,4
c120,7,8,6,5,7
c121,5,2,6,5,9
c122,5,4,4,6,4
c123,7,10,5,4,6
c124,8,10,5,4,6
c125,7,8,5,3,0
c126,5,7,7,6,6
c127,5,7,3,3,3
c128,7,7,6,7,6
c129,5,9,6,9,4
c130,5,7,7,4,5
c131,7,9,4,6,4
c132,9,9,7,9,7
c133,5,6,7,5,7
c134,3,4,2,3,6
c135,4,5,3,6,5
c136,6,6,7,6,5
c137,4,5,3,5,2
c138,5,7,5,5,6
c139,3,3,2,2,4
c140,10,9,6,4,10
c141,7,9,6,5,4
c142,5,10,5,7,5
c143,6,7,7,6,5
c144,7,3,5,5,2
c145,6,5,5,5,3
c146,7,7,9,6,6
c147,1,3,3,2,2
c148,4,8,4,5,6
c149,6,7,5,8,2
c150,6,5,8,8,7
c151,4,6,4,4,3
c152,6,8,5,8,7
c153,6,8,6,3,3
c154,4,3,5,2,2
c155,6,5,4,2,5
c156,6,8,9,3,6
c157,3,8,3,2,1
c158,8,9,8,7,8
c159,4,6,3,3,5
c160,6,6,8,6,6
c161,7,8,7,7,6
c162,5,3,5,5,0
c163,5,7,2,6,5
c164,5,7,5,3,5
c165,4,8,5,4,5
c166,5,7,5,6,3
c167,4,3,2,5,3
c168,3,2,1,2,1
c169,6,5,3,6,10
c170,5,5,2,2,4
c171,5,2,4,5,3
c172,5,6,3,6,4
c173,7,5,5,6,4
c174,3,9,6,7,5
c175,7,4,5,3,1
c176,5,4,1,3,2
c177,3,4,4,4,4
c178,5,3,4,3,7
c179,7,8,,6,3
c180,5,3,3,1,1
c181,7,9,10,6,5
c182,5,7,7,6,3
c183,7,7,7,6,5
c184,9,8,7,6,3
c185,10,8,8,9,10
c186,7,4,3,7,6
c187,8,5,4,9,7
c188,7,6,6,8,4
c189,6,8,4,6,6
c190,7,8,7,6,8
c191,4,5,6,5,4
c192,4,3,3,6,3
c193,4,6,0,3,5
c194,5,0,0,4,6
c195,8,5,4,7,6
c196,5,2,0,6,2
c197,4,7,5,3,6
c198,8,8,8,5,8
c199,6,7,7,5,5
c200,8,9,8,8,6
c201,5,6,5,1,4
c202,2,2,3,7,2
c203,3,5,2,4,1
c204,10,8,7,7,6
c205,4,5,4,2,4
c206,9,8,6,7,6
c207,7,4,6,7,5
c208,5,8,7,7,4
c209,6,6,5,5,4
c210,0,2,5,6,3
c211,5,5,5,5,4
c212,5,6,6,8,4
c213,2,3,4,3,4
c214,7,6,5,8,9
c215,4,6,4,1,1
c216,8,8,7,6,4
c217,7,1,2,3,0
c218,5,6,6,6,6
c219,8,10,7,6,5
c220,5,7,3,5,6
c221,6,7,3,4,4
c222,8,7,7,8,7
c223,8,10,7,6,6
c224,4,4,3,5,5
c225,4,4,6,4,6
c226,5,6,3,4,2
c227,6,5,4,10,9
c228,3,5,0,2,2
c229,6,2,1,5,5
c230,0,3,2,3,1
c231,0,4,3,1,4
c232,7,9,7,7,6
c233,6,6,8,7,9
c234,6,6,8,6,2
c235,6,5,5,7,3
c236,6,5,6,4,5
c237,5,5,2,4,2
c238,7,7,7,5,5
c239,5,6,,3,3
