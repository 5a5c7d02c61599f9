name,latitude,longitude,capacity,bikes
S0,0.0102,0.0144,14,offline
S1,0.0089,0.0081,13,12
S2,0.0017,0.0005,16,13
S3,0.0137,0.0000,29,offline
S4,0.0144,0.0106,33,offline
S5,0.0006,0.0005,20,offline
S6,0.0159,0.0124,40,1
S7,0.0040,0.0079,26,offline
S8,0.0062,0.0122,17,9
S9,0.0004,0.0151,39,offline
S10,0.0018,0.0113,30,9
S11,0.0134,0.0161,13,8
S12,0.0174,0.0091,39,12
S13,0.0051,0.0175,19,offline
S14,0.0091,0.0106,40,offline
S15,0.0134,0.0073,17,11
S16,0.0159,0.0140,27,2
S17,0.0119,0.0019,24,offline
S18,0.0071,0.0088,36,offline
S19,0.0056,0.0153,11,9
S20,0.0116,0.0030,22,offline
S21,0.0139,0.0097,10,3
S22,0.0092,0.0171,22,offline
S23,0.0164,0.0119,24,23
S24,0.0069,0.0154,10,8
S25,0.0023,0.0140,35,offline
S26,0.0010,0.0157,40,offline
S27,0.0169,0.0074,16,13
S28,0.0000,0.0097,21,10
S29,0.0108,0.0145,24,17
S30,0.0033,0.0016,28,offline
S31,0.0147,0.0046,37,4
S32,0.0156,0.0082,12,4
S33,0.0048,0.0144,17,offline
S34,0.0013,0.0029,19,offline
S35,0.0118,0.0117,15,offline
S36,0.0058,0.0085,32,offline
S37,0.0062,0.0143,22,offline
S38,0.0162,0.0092,18,offline
S39,0.0078,0.0176,29,offline
S40,0.0026,0.0129,22,offline
S41,0.0091,0.0077,32,28
S42,0.0094,0.0006,17,10
S43,0.0114,0.0011,31,offline
S44,0.0038,0.0009,40,offline
S45,0.0056,0.0169,12,6
S46,0.0045,0.0002,28,1
S47,0.0147,0.0173,28,offline
S48,0.0149,0.0157,15,1
S49,0.0036,0.0018,22,offline
S50,0.0078,0.0035,38,offline
S51,0.0070,0.0091,31,offline
S52,0.0157,0.0162,29,offline
S53,0.0154,0.0146,16,offline
S54,0.0061,0.0038,14,13
S55,0.0168,0.0062,22,21
S56,0.0087,0.0177,27,offline
S57,0.0007,0.0024,33,offline
S58,0.0038,0.0137,27,26
S59,0.0066,0.0061,18,offline
S60,0.0170,0.0140,37,31
S61,0.0104,0.0139,14,offline
S62,0.0013,0.0156,23,4
S63,0.0021,0.0106,20,2
S64,0.0099,0.0102,28,11
S65,0.0053,0.0096,38,offline
S66,0.0050,0.0142,38,0
S67,0.0121,0.0017,29,offline
S68,0.0142,0.0034,38,37
S69,0.0029,0.0081,23,5
S70,0.0152,0.0078,33,18
S71,0.0046,0.0086,27,offline
S72,0.0057,0.0005,30,29
S73,0.0131,0.0058,19,offline
S74,0.0011,0.0164,22,14
S75,0.0045,0.0141,13,8
S76,0.0124,0.0119,37,offline
S77,0.0037,0.0036,27,offline
S78,0.0051,0.0177,36,offline
S79,0.0103,0.0061,30,offline
S80,0.0055,0.0059,40,offline
S81,0.0104,0.0166,37,offline
S82,0.0098,0.0104,13,offline
S83,0.0040,0.0145,17,offline
S84,0.0099,0.0013,18,offline
S85,0.0002,0.0135,30,offline
S86,0.0155,0.0028,25,offline
S87,0.0059,0.0092,35,11
S88,0.0027,0.0025,34,19
S89,0.0128,0.0150,13,2
S90,0.0037,0.0098,38,20
S91,0.0163,0.0145,36,13
S92,0.0054,0.0097,15,offline
S93,0.0120,0.0045,37,offline
S94,0.0080,0.0077,40,offline
S95,0.0153,0.0082,24,offline
S96,0.0031,0.0087,20,13
S97,0.0003,0.0125,28,offline
S98,0.0023,0.0047,28,12
S99,0.0072,0.0110,28,offline
S100,0.0032,0.0057,10,7
S101,0.0124,0.0132,39,offline
S102,0.0124,0.0172,25,10
S103,0.0110,0.0131,27,20
S104,0.0009,0.0013,17,offline
S105,0.0066,0.0092,38,13
S106,0.0054,0.0054,19,offline
S107,0.0126,0.0133,15,offline
S108,0.0022,0.0109,37,offline
S109,0.0032,0.0045,22,offline
S110,0.0130,0.0141,28,offline
S111,0.0129,0.0063,22,offline
S112,0.0098,0.0179,15,offline
S113,0.0145,0.0113,12,offline
S114,0.0015,0.0175,39,39
S115,0.0174,0.0124,36,offline
S116,0.0166,0.0175,37,offline
S117,0.0163,0.0072,35,28
S118,0.0112,0.0088,14,offline
S119,0.0108,0.0073,23,offline
S120,0.0050,0.0068,19,offline
S121,0.0034,0.0079,40,offline
S122,0.0175,0.0044,30,offline
S123,0.0051,0.0098,15,offline
S124,0.0136,0.0150,28,offline
S125,0.0146,0.0175,37,offline
S126,0.0076,0.0022,25,offline
S127,0.0069,0.0051,38,offline
S128,0.0004,0.0102,35,offline
S129,0.0174,0.0137,19,4
S130,0.0090,0.0103,12,offline
S131,0.0122,0.0137,26,offline
S132,0.0080,0.0081,13,offline
S133,0.0061,0.0132,22,offline
S134,0.0117,0.0068,13,offline
S135,0.0179,0.0114,10,8
S136,0.0178,0.0083,16,13
S137,0.0134,0.0178,39,offline
S138,0.0081,0.0120,15,offline
S139,0.0001,0.0070,26,offline
S140,0.0060,0.0112,22,22
S141,0.0174,0.0012,38,15
S142,0.0174,0.0052,30,offline
S143,0.0113,0.0114,33,17
S144,0.0032,0.0013,37,0
S145,0.0164,0.0144,21,offline
S146,0.0098,0.0027,31,31
S147,0.0084,0.0008,15,offline
S148,0.0106,0.0013,33,offline
S149,0.0004,0.0091,24,22
