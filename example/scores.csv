,revert-us-1,trend-oil-2,revert-eu-3,revert-jp-4,trend-bond-5,carry-bond-6,trend-us-7,revert-fx-8,carry-em-9,trend-bond-10,revert-jp-11,event-fx-12,revert-us-13,carry-jp-14,carry-oil-15,revert-us-16,vol-gold-17,carry-oil-18,revert-em-19,carry-fx-20,carry-fx-21,value-oil-22,trend-gold-23,value-eu-24
revert-us-1,1,0.166,0.764,0.662,0.195,0.088,0.068,0.821,0.082,0.896,0.832,-0.042,0.636,0.100,0.047,0.864,0.105,0.051,0.905,0.042,0.124,0.121,0.217,0.191
trend-oil-2,0.166,1,0.087,0.184,0.721,0.320,0.606,0.233,0.301,0.194,0.204,0.343,0.167,0.333,0.227,0.184,0.213,0.280,0.188,0.270,0.169,0.183,0.681,0.123
revert-eu-3,0.764,0.087,1,0.527,0.139,0.044,0.012,0.652,0.040,0.691,0.606,-0.023,0.575,0.064,0.011,0.658,0.063,0.004,0.722,0.050,0.036,0.088,0.179,0.154
revert-jp-4,0.662,0.184,0.527,1,0.178,0.146,0.133,0.637,0.113,0.671,0.548,0.075,0.395,0.184,0.116,0.596,0.123,0.132,0.679,0.064,0.056,0.096,0.118,0.100
trend-bond-5,0.195,0.721,0.139,0.178,1,0.197,0.659,0.252,0.230,0.207,0.217,0.210,0.159,0.213,0.091,0.189,0.130,0.213,0.188,0.162,0.182,0.215,0.821,0.162
carry-bond-6,0.088,0.320,0.044,0.146,0.197,1,0.134,0.143,0.789,0.093,0.064,0.722,0.042,0.898,0.848,0.030,0.753,0.794,0.144,0.691,0.109,0.162,0.174,0.208
trend-us-7,0.068,0.606,0.012,0.133,0.659,0.134,1,0.125,0.114,0.072,0.110,0.134,-0.004,0.172,0.082,0.013,0.053,0.106,0.102,0.139,0.085,0.108,0.589,0.067
revert-fx-8,0.821,0.233,0.652,0.637,0.252,0.143,0.125,1,0.074,0.856,0.794,-0.004,0.570,0.168,0.111,0.764,0.172,0.123,0.815,0.055,0.155,0.115,0.239,0.170
carry-em-9,0.082,0.301,0.040,0.113,0.230,0.789,0.114,0.074,1,0.056,0.054,0.660,0.092,0.766,0.720,0.045,0.619,0.757,0.108,0.617,0.086,0.104,0.177,0.143
trend-bond-10,0.896,0.194,0.691,0.671,0.207,0.093,0.072,0.856,0.056,1,0.826,-0.024,0.649,0.096,0.020,0.816,0.105,0.022,0.904,-0.004,0.169,0.176,0.185,0.219
revert-jp-11,0.832,0.204,0.606,0.548,0.217,0.064,0.110,0.794,0.054,0.826,1,-0.033,0.579,0.058,0.044,0.740,0.108,0.019,0.818,0.027,0.080,0.082,0.147,0.123
event-fx-12,-0.042,0.343,-0.023,0.075,0.210,0.722,0.134,-0.004,0.660,-0.024,-0.033,1,0.023,0.741,0.654,-0.013,0.621,0.663,0.028,0.586,-0.003,0.072,0.160,0.046
revert-us-13,0.636,0.167,0.575,0.395,0.159,0.042,-0.004,0.570,0.092,0.649,0.579,0.023,1,0.082,0.039,0.592,0.026,0.098,0.601,0.050,0.067,0.151,0.152,0.184
carry-jp-14,0.100,0.333,0.064,0.184,0.213,0.898,0.172,0.168,0.766,0.096,0.058,0.741,0.082,1,0.878,0.049,0.783,0.826,0.151,0.757,0.170,0.212,0.216,0.243
carry-oil-15,0.047,0.227,0.011,0.116,0.091,0.848,0.082,0.111,0.720,0.020,0.044,0.654,0.039,0.878,1,-0.015,0.762,0.777,0.105,0.692,0.111,0.155,0.102,0.185
revert-us-16,0.864,0.184,0.658,0.596,0.189,0.030,0.013,0.764,0.045,0.816,0.740,-0.013,0.592,0.049,-0.015,1,0.036,0.018,0.821,0.008,0.067,0.060,0.213,0.077
vol-gold-17,0.105,0.213,0.063,0.123,0.130,0.753,0.053,0.172,0.619,0.105,0.108,0.621,0.026,0.783,0.762,0.036,1,0.663,0.129,0.646,0.049,0.123,0.164,0.196
carry-oil-18,0.051,0.280,0.004,0.132,0.213,0.794,0.106,0.123,0.757,0.022,0.019,0.663,0.098,0.826,0.777,0.018,0.663,1,0.092,0.697,0.138,0.165,0.157,0.211
revert-em-19,0.905,0.188,0.722,0.679,0.188,0.144,0.102,0.815,0.108,0.904,0.818,0.028,0.601,0.151,0.105,0.821,0.129,0.092,1,0.044,0.140,0.147,0.164,0.198
carry-fx-20,0.042,0.270,0.050,0.064,0.162,0.691,0.139,0.055,0.617,-0.004,0.027,0.586,0.050,0.757,0.692,0.008,0.646,0.697,0.044,1,0.072,0.177,0.181,0.171
carry-fx-21,0.124,0.169,0.036,0.056,0.182,0.109,0.085,0.155,0.086,0.169,0.080,-0.003,0.067,0.170,0.111,0.067,0.049,0.138,0.140,0.072,1,0.812,0.148,0.805
value-oil-22,0.121,0.183,0.088,0.096,0.215,0.162,0.108,0.115,0.104,0.176,0.082,0.072,0.151,0.212,0.155,0.060,0.123,0.165,0.147,0.177,0.812,1,0.125,0.865
trend-gold-23,0.217,0.681,0.179,0.118,0.821,0.174,0.589,0.239,0.177,0.185,0.147,0.160,0.152,0.216,0.102,0.213,0.164,0.157,0.164,0.181,0.148,0.125,1,0.104
value-eu-24,0.191,0.123,0.154,0.100,0.162,0.208,0.067,0.170,0.143,0.219,0.123,0.046,0.184,0.243,0.185,0.077,0.196,0.211,0.198,0.171,0.805,0.865,0.104,1
