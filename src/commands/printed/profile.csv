position_m,tex,fault
0.00,7.92,
0.01,8.20,
0.02,7.61,
0.03,7.05,
0.04,7.24,
0.05,7.33,
0.06,7.07,
0.07,6.33,thin
0.08,7.06,
0.09,6.56,thin
0.10,6.63,thin
0.11,5.51,thin
0.12,5.70,thin
0.13,7.24,
0.14,9.17,
0.15,10.16,
0.16,11.20,
0.17,12.46,
0.18,14.22,thick
0.19,14.26,thick
0.20,15.73,thick
0.21,14.60,thick
0.22,14.06,thick
0.23,12.63,thick
0.24,13.71,thick
0.25,11.57,
0.26,10.69,
0.27,10.34,
0.28,10.86,
0.29,10.57,
0.30,11.61,
0.31,10.55,
0.32,10.23,
0.33,10.83,
0.34,9.40,
0.35,8.98,
0.36,8.01,
0.37,7.75,
0.38,7.21,
0.39,8.22,
0.40,8.93,
