name,latitude,longitude,capacity,bikes
Hub,0,0,20,offline
S1,0.0012,0.0006,31,offline
S2,0.0034,0.0019,38,offline
S3,0.0021,0.0027,38,offline
S4,0.0058,0.0018,25,offline
S5,0.0016,0.0004,33,offline
S6,0.0009,0.0059,30,offline
S7,0.0057,0.0051,21,offline
S8,0.0028,0.0006,27,offline
S9,0.0046,0.0011,31,offline
S10,0.0005,0.0007,19,offline
S11,0.0056,0.0013,13,offline
S12,0.0040,0.0004,10,offline
S13,0.0005,0.0039,35,offline
S14,0.0058,0.0049,23,offline
S15,0.0030,0.0056,34,offline
S16,0.0004,0.0019,20,offline
S17,0.0034,0.0051,29,offline
S18,0.0022,0.0026,20,offline
S19,0.0040,0.0057,28,offline
S20,0.0025,0.0058,38,offline
S21,0.0057,0.0030,27,offline
S22,0.0041,0.0026,40,offline
S23,0.0033,0.0011,37,offline
S24,0.0041,0.0012,11,offline
S25,0.0035,0.0029,13,offline
S26,0.0033,0.0046,27,offline
S27,0.0054,0.0054,34,offline
S28,0.0060,0.0060,19,offline
S29,0.0040,0.0012,15,offline
S30,0.0038,0.0017,22,offline
S31,0.0007,0.0003,25,offline
S32,0.0052,0.0041,30,offline
S33,0.0036,0.0025,28,offline
S34,0.0029,0.0044,22,offline
S35,0.0008,0.0001,35,offline
S36,0.0043,0.0057,36,offline
S37,0.0037,0.0030,22,offline
S38,0.0019,0.0023,10,offline
S39,0.0005,0.0033,34,offline
S40,0.0026,0.0046,16,offline
S41,0.0002,0.0033,12,offline
S42,0.0022,0.0051,33,offline
S43,0.0038,0.0049,22,offline
S44,0.0012,0.0024,24,offline
S45,0.0026,0.0049,24,offline
S46,0.0036,0.0023,31,offline
S47,0.0039,0.0005,23,offline
S48,0.0028,0.0057,30,offline
S49,0.0022,0.0024,29,offline
S50,0.0035,0.0039,25,offline
S51,0.0039,0.0053,39,offline
S52,0.0008,0.0020,32,offline
S53,0.0051,0.0056,22,offline
S54,0.0022,0.0040,37,offline
S55,0.0036,0.0045,26,offline
S56,0.0003,0.0048,15,offline
S57,0.0002,0.0019,33,offline
S58,0.0004,0.0041,38,offline
S59,0.0008,0.0014,20,offline
S60,0.0018,0.0013,22,offline
S61,0.0050,0.0010,29,offline
S62,0.0036,0.0005,18,offline
S63,0.0030,0.0050,20,offline
S64,0.0034,0.0032,35,offline
S65,0.0045,0.0051,18,offline
S66,0.0011,0.0035,10,offline
S67,0.0019,0.0053,25,offline
S68,0.0050,0.0042,28,offline
S69,0.0045,0.0046,37,offline
S70,0.0050,0.0018,19,offline
S71,0.0007,0.0025,28,offline
S72,0.0054,0.0059,22,offline
S73,0.0033,0.0040,34,offline
S74,0.0016,0.0004,10,offline
S75,0.0022,0.0050,26,offline
S76,0.0041,0.0034,14,offline
S77,0.0046,0.0038,14,offline
S78,0.0046,0.0013,25,offline
S79,0.0023,0.0012,29,offline
S80,0.0052,0.0046,18,offline
S81,0.0011,0.0008,17,offline
S82,0.0038,0.0006,18,offline
S83,0.0002,0.0054,13,offline
S84,0.0025,0.0003,29,offline
S85,0.0019,0.0005,40,offline
S86,0.0016,0.0017,25,offline
S87,0.0014,0.0023,10,offline
S88,0.0011,0.0042,20,offline
S89,0.0039,0.0048,26,offline
S90,0.0033,0.0055,10,offline
