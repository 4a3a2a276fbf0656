time,status,east,north,height,pole,sats,pdop
2027-01-08T09:00:00Z,fixed,412300.002,6701200.007,86.201,2.0,9,3.1
2027-01-08T09:00:10Z,fixed,412300.001,6701199.999,86.189,,8,3.1
2027-01-08T09:00:20Z,fixed,412299.999,6701200.002,86.221,,7,3.1
2027-01-08T09:00:30Z,fixed,412300.003,6701199.994,86.200,,9,1.9
2027-01-08T09:00:40Z,fixed,412300.004,6701199.997,86.188,,11,2.2
2027-01-08T09:00:50Z,fixed,412300.000,6701200.007,86.215,,11,3.1
2027-01-08T09:01:00Z,reset,,,,,,
2027-01-08T09:01:10Z,float,412299.685,6701200.415,86.238,,9,3.2
2027-01-08T09:01:20Z,fixed,412299.991,6701200.002,86.202,,7,1.9
2027-01-08T09:01:30Z,fixed,412299.977,6701200.004,86.180,,9,2.0
2027-01-08T09:01:40Z,fixed,412299.993,6701199.999,86.192,,8,2.8
2027-01-08T09:01:50Z,fixed,412299.991,6701200.001,86.183,,11,2.1
2027-01-08T09:02:00Z,fixed,412299.996,6701199.995,86.212,,8,2.2
2027-01-08T09:02:10Z,fixed,412299.985,6701199.995,86.212,,9,2.5
2027-01-08T09:02:20Z,float,412310.815,6701206.263,86.879,,9,3.0
2027-01-08T09:02:30Z,float,412320.408,6701211.314,86.395,,10,3.2
2027-01-08T09:02:40Z,float,412331.509,6701217.412,86.367,,7,2.3
2027-01-08T09:02:50Z,float,412340.823,6701223.071,88.113,,8,2.3
2027-01-08T09:03:00Z,float,412351.130,6701228.454,87.964,,8,2.4
2027-01-08T09:03:10Z,float,412361.459,6701232.708,87.525,,8,2.5
2027-01-08T09:03:20Z,fixed,412361.520,6701233.672,89.209,,7,2.7
2027-01-08T09:03:30Z,fixed,412361.515,6701233.667,89.208,,7,2.0
2027-01-08T09:03:40Z,fixed,412361.509,6701233.669,89.187,,10,2.1
2027-01-08T09:03:50Z,fixed,412361.525,6701233.665,89.216,,8,2.5
2027-01-08T09:04:00Z,fixed,412361.517,6701233.681,89.218,,7,1.9
2027-01-08T09:04:10Z,fixed,412361.512,6701233.670,89.224,,8,2.5
2027-01-08T09:04:20Z,fixed,412361.517,6701233.675,89.219,,7,3.4
2027-01-08T09:04:30Z,fixed,412361.514,6701233.662,89.224,,7,2.6
2027-01-08T09:04:40Z,fixed,412361.520,6701233.672,89.227,,8,2.3
2027-01-08T09:04:50Z,fixed,412361.510,6701233.666,89.197,,9,3.1
2027-01-08T09:05:00Z,fixed,412361.510,6701233.669,89.209,,10,3.3
2027-01-08T09:05:10Z,fixed,412361.514,6701233.682,89.224,,8,1.9
2027-01-08T09:05:20Z,fixed,412361.519,6701233.669,89.227,,7,3.2
2027-01-08T09:05:30Z,fixed,412361.516,6701233.668,89.202,,10,3.0
2027-01-08T09:05:40Z,fixed,412361.520,6701233.669,89.235,,7,2.8
2027-01-08T09:05:50Z,fixed,412361.517,6701233.670,89.222,,10,3.2
2027-01-08T09:06:00Z,fixed,412361.507,6701233.667,89.216,,9,3.1
2027-01-08T09:06:10Z,fixed,412361.524,6701233.662,89.205,,11,2.5
2027-01-08T09:06:20Z,fixed,412361.524,6701233.674,89.222,,9,2.8
2027-01-08T09:06:30Z,fixed,412361.521,6701233.674,89.219,,11,3.2
2027-01-08T09:06:40Z,fixed,412361.516,6701233.675,89.235,,10,2.4
2027-01-08T09:06:50Z,fixed,412361.523,6701233.672,89.204,,8,3.0
2027-01-08T09:07:00Z,fixed,412361.520,6701233.667,89.232,,9,2.6
2027-01-08T09:07:10Z,fixed,412361.522,6701233.662,89.220,,10,1.9
2027-01-08T09:07:20Z,fixed,412361.520,6701233.668,89.206,,10,2.0
2027-01-08T09:07:30Z,fixed,412361.526,6701233.666,89.209,,8,2.1
2027-01-08T09:07:40Z,fixed,412361.521,6701233.675,89.205,,7,2.9
2027-01-08T09:07:50Z,fixed,412361.523,6701233.675,89.212,,11,2.0
2027-01-08T09:08:00Z,fixed,412361.519,6701233.664,89.200,,10,3.2
2027-01-08T09:08:10Z,fixed,412361.516,6701233.665,89.225,,7,2.9
2027-01-08T09:08:20Z,fixed,412361.514,6701233.668,89.222,,11,2.3
2027-01-08T09:08:30Z,fixed,412361.514,6701233.676,89.199,,11,2.8
2027-01-08T09:08:40Z,fixed,412361.514,6701233.673,89.188,,9,2.0
2027-01-08T09:08:50Z,fixed,412361.509,6701233.673,89.215,,11,2.1
2027-01-08T09:09:00Z,fixed,412361.521,6701233.668,89.204,,11,3.2
2027-01-08T09:09:10Z,fixed,412361.515,6701233.677,89.219,,8,2.3
2027-01-08T09:09:20Z,fixed,412361.515,6701233.673,89.222,,11,3.3
2027-01-08T09:09:30Z,fixed,412361.513,6701233.675,89.196,,7,2.1
2027-01-08T09:09:40Z,fixed,412361.512,6701233.668,89.191,,7,2.1
2027-01-08T09:09:50Z,fixed,412361.512,6701233.660,89.215,,8,2.8
2027-01-08T09:10:00Z,fixed,412361.519,6701233.667,89.221,,11,2.2
2027-01-08T09:10:10Z,fixed,412361.515,6701233.667,89.212,,9,2.2
2027-01-08T09:10:20Z,fixed,412361.514,6701233.677,89.233,,10,2.6
2027-01-08T09:10:30Z,fixed,412361.517,6701233.675,89.210,,10,2.5
2027-01-08T09:10:40Z,fixed,412361.520,6701233.671,89.197,,11,3.1
2027-01-08T09:10:50Z,fixed,412361.515,6701233.666,89.218,,7,2.0
2027-01-08T09:11:00Z,fixed,412361.529,6701233.676,89.234,,11,3.1
2027-01-08T09:11:10Z,fixed,412361.516,6701233.678,89.203,,10,2.2
2027-01-08T09:11:20Z,fixed,412361.527,6701233.666,89.213,,8,1.9
2027-01-08T09:11:30Z,fixed,412361.514,6701233.672,89.214,,10,3.1
2027-01-08T09:11:40Z,fixed,412361.515,6701233.665,89.220,,11,2.2
2027-01-08T09:11:50Z,fixed,412361.516,6701233.671,89.205,,9,1.9
2027-01-08T09:12:00Z,fixed,412361.516,6701233.681,89.204,,8,3.0
2027-01-08T09:12:10Z,fixed,412361.512,6701233.664,89.192,,7,2.7
2027-01-08T09:12:20Z,fixed,412361.514,6701233.663,89.201,,8,2.1
2027-01-08T09:12:30Z,fixed,412361.515,6701233.669,89.223,,10,2.1
2027-01-08T09:12:40Z,fixed,412361.520,6701233.668,89.200,,10,2.3
2027-01-08T09:12:50Z,fixed,412361.522,6701233.667,89.219,,7,2.2
2027-01-08T09:13:00Z,fixed,412361.515,6701233.667,89.213,,7,3.2
2027-01-08T09:13:10Z,fixed,412361.515,6701233.672,89.206,,11,1.8
2027-01-08T09:13:20Z,reset,,,,,,
2027-01-08T09:13:30Z,float,412361.523,6701233.673,89.125,,10,2.3
2027-01-08T09:13:40Z,fixed,412360.998,6701234.009,88.314,,10,2.8
2027-01-08T09:13:50Z,fixed,412360.993,6701234.010,88.310,,9,2.7
2027-01-08T09:14:00Z,fixed,412360.998,6701233.997,88.309,,9,3.1
2027-01-08T09:14:10Z,fixed,412360.990,6701234.007,88.310,,9,3.2
2027-01-08T09:14:20Z,fixed,412360.991,6701233.997,88.297,,9,3.3
2027-01-08T09:14:30Z,fixed,412360.992,6701234.004,88.309,,11,2.7
2027-01-08T09:14:40Z,reset,,,,,,
2027-01-08T09:14:50Z,float,412360.690,6701233.781,88.417,,11,3.3
2027-01-08T09:15:00Z,fixed,412361.011,6701233.998,88.897,2.6,8,2.8
2027-01-08T09:15:10Z,fixed,412361.002,6701233.998,88.896,,7,1.8
2027-01-08T09:15:20Z,fixed,412361.001,6701233.996,88.897,,9,3.1
2027-01-08T09:15:30Z,fixed,412361.010,6701233.998,88.907,,11,2.4
2027-01-08T09:15:40Z,fixed,412361.005,6701234.004,88.908,,11,2.3
2027-01-08T09:15:50Z,fixed,412361.005,6701233.996,88.881,,10,2.3
2027-01-08T09:16:00Z,fixed,412361.003,6701234.005,88.873,,9,3.0
2027-01-08T09:16:10Z,float,412363.125,6701243.674,90.005,,10,2.3
2027-01-08T09:16:20Z,float,412364.204,6701254.075,89.674,,9,2.8
2027-01-08T09:16:30Z,float,412366.136,6701264.171,89.334,,11,3.0
2027-01-08T09:16:40Z,float,412368.860,6701275.179,91.020,,8,3.3
2027-01-08T09:16:50Z,float,412369.723,6701284.708,91.887,,10,3.0
2027-01-08T09:17:00Z,float,412371.255,6701294.817,91.326,,7,2.2
2027-01-08T09:17:10Z,float,412372.885,6701305.109,91.972,,9,2.3
2027-01-08T09:17:20Z,fixed,412372.991,6701304.998,91.697,2.0,7,3.0
2027-01-08T09:17:30Z,fixed,412372.994,6701304.989,91.701,,9,3.0
2027-01-08T09:17:40Z,fixed,412372.999,6701304.998,91.683,,8,2.1
2027-01-08T09:17:50Z,fixed,412372.995,6701305.009,91.716,,7,2.9
2027-01-08T09:18:00Z,fixed,412372.990,6701304.996,91.724,,10,2.0
2027-01-08T09:18:10Z,fixed,412372.993,6701304.999,91.690,,11,2.3
2027-01-08T09:18:20Z,reset,,,,,,
2027-01-08T09:18:30Z,float,412373.084,6701304.538,92.134,,7,3.0
2027-01-08T09:18:40Z,fixed,412373.317,6701305.268,91.098,,11,2.9
2027-01-08T09:18:50Z,fixed,412373.309,6701305.275,91.106,,9,2.1
2027-01-08T09:19:00Z,fixed,412373.316,6701305.270,91.100,,7,2.1
2027-01-08T09:19:10Z,fixed,412373.317,6701305.264,91.112,,7,3.3
2027-01-08T09:19:20Z,fixed,412373.311,6701305.274,91.084,,8,2.0
2027-01-08T09:19:30Z,fixed,412373.309,6701305.275,91.094,,8,2.5
2027-01-08T09:19:40Z,reset,,,,,,
2027-01-08T09:19:50Z,float,412373.428,6701304.952,89.439,,10,2.1
2027-01-08T09:20:00Z,fixed,412373.307,6701305.281,91.115,,7,2.1
2027-01-08T09:20:10Z,fixed,412373.301,6701305.273,91.089,,7,2.4
2027-01-08T09:20:20Z,fixed,412373.301,6701305.278,91.115,,11,1.9
2027-01-08T09:20:30Z,fixed,412373.308,6701305.281,91.094,,9,2.1
2027-01-08T09:20:40Z,fixed,412373.308,6701305.273,91.115,,11,2.9
2027-01-08T09:20:50Z,fixed,412373.302,6701305.275,91.081,,7,2.7
2027-01-08T09:21:00Z,fixed,412373.299,6701305.270,91.117,,8,2.6
2027-01-08T09:21:10Z,reset,,,,,,
2027-01-08T09:21:20Z,float,412373.093,6701304.827,91.241,,8,2.0
2027-01-08T09:21:30Z,fixed,412373.006,6701305.001,91.695,,7,3.1
2027-01-08T09:21:40Z,fixed,412372.996,6701304.993,91.685,,9,2.8
2027-01-08T09:21:50Z,fixed,412372.994,6701305.008,91.689,,9,2.6
2027-01-08T09:22:00Z,fixed,412373.004,6701304.998,91.689,,8,2.3
2027-01-08T09:22:10Z,fixed,412372.997,6701304.998,91.673,,9,1.9
2027-01-08T09:22:20Z,float,412363.190,6701308.017,91.633,,10,3.1
2027-01-08T09:22:30Z,float,412353.927,6701311.387,91.068,,8,2.1
2027-01-08T09:22:40Z,float,412343.763,6701315.289,90.210,,7,1.8
2027-01-08T09:22:50Z,float,412334.665,6701317.674,90.065,,7,2.6
2027-01-08T09:23:00Z,float,412324.620,6701320.705,91.113,,8,2.6
2027-01-08T09:23:10Z,float,412314.417,6701323.813,91.287,,8,3.2
2027-01-08T09:23:20Z,fixed,412314.795,6701324.106,90.807,,11,2.8
2027-01-08T09:23:30Z,fixed,412314.807,6701324.118,90.809,,8,1.9
2027-01-08T09:23:40Z,fixed,412314.802,6701324.114,90.800,,8,2.6
2027-01-08T09:23:50Z,fixed,412314.796,6701324.103,90.797,,11,2.5
2027-01-08T09:24:00Z,fixed,412314.820,6701324.105,90.796,,11,2.7
2027-01-08T09:24:10Z,fixed,412314.802,6701324.111,90.822,,11,3.0
2027-01-08T09:24:20Z,fixed,412314.808,6701324.106,90.794,,9,3.3
2027-01-08T09:24:30Z,fixed,412314.806,6701324.112,90.786,,11,2.6
2027-01-08T09:24:40Z,fixed,412314.801,6701324.112,90.794,,8,3.1
2027-01-08T09:24:50Z,fixed,412314.799,6701324.103,90.815,,8,2.5
2027-01-08T09:25:00Z,fixed,412314.807,6701324.106,90.795,,7,3.2
2027-01-08T09:25:10Z,fixed,412314.802,6701324.106,90.793,,8,2.4
2027-01-08T09:25:20Z,fixed,412314.799,6701324.103,90.782,,10,2.3
2027-01-08T09:25:30Z,fixed,412314.794,6701324.115,90.808,,7,2.1
2027-01-08T09:25:40Z,fixed,412314.798,6701324.110,90.806,,7,2.7
2027-01-08T09:25:50Z,fixed,412314.809,6701324.112,90.797,,9,3.2
2027-01-08T09:26:00Z,fixed,412314.806,6701324.110,90.806,,8,2.6
2027-01-08T09:26:10Z,fixed,412314.805,6701324.112,90.794,,7,2.4
2027-01-08T09:26:20Z,fixed,412314.807,6701324.110,90.799,,9,2.0
2027-01-08T09:26:30Z,fixed,412314.804,6701324.111,90.806,,9,3.0
2027-01-08T09:26:40Z,fixed,412314.806,6701324.104,90.788,,10,3.2
2027-01-08T09:26:50Z,fixed,412314.793,6701324.106,90.781,,9,3.2
2027-01-08T09:27:00Z,fixed,412314.812,6701324.106,90.796,,9,3.2
2027-01-08T09:27:10Z,fixed,412314.797,6701324.101,90.792,,10,2.3
2027-01-08T09:27:20Z,fixed,412314.802,6701324.108,90.809,,8,2.8
2027-01-08T09:27:30Z,fixed,412314.798,6701324.108,90.791,,11,2.4
2027-01-08T09:27:40Z,fixed,412314.798,6701324.110,90.801,,7,3.1
2027-01-08T09:27:50Z,fixed,412314.800,6701324.103,90.802,,9,2.1
2027-01-08T09:28:00Z,fixed,412314.801,6701324.110,90.775,,10,3.0
2027-01-08T09:28:10Z,fixed,412314.799,6701324.110,90.773,,10,3.0
2027-01-08T09:28:20Z,float,412314.794,6701324.292,90.538,,7,3.0
2027-01-08T09:28:22Z,fixed,412314.787,6701324.096,90.792,,7,2.5
2027-01-08T09:28:32Z,fixed,412314.787,6701324.095,90.784,,8,1.9
2027-01-08T09:28:42Z,fixed,412314.793,6701324.090,90.806,,10,2.7
2027-01-08T09:28:52Z,fixed,412314.797,6701324.098,90.799,,7,1.9
2027-01-08T09:29:02Z,fixed,412314.796,6701324.103,90.797,,11,1.9
2027-01-08T09:29:12Z,fixed,412314.795,6701324.095,90.792,,7,3.2
2027-01-08T09:29:22Z,fixed,412314.786,6701324.097,90.807,,9,2.4
2027-01-08T09:29:32Z,fixed,412314.788,6701324.092,90.790,,9,2.9
2027-01-08T09:29:42Z,fixed,412314.787,6701324.091,90.796,,9,3.2
2027-01-08T09:29:52Z,fixed,412314.791,6701324.106,90.802,,7,2.1
2027-01-08T09:30:02Z,fixed,412314.790,6701324.104,90.793,,7,3.2
2027-01-08T09:30:12Z,fixed,412314.791,6701324.096,90.778,,10,2.6
2027-01-08T09:30:22Z,reset,,,,,,
2027-01-08T09:30:32Z,float,412314.453,6701324.547,90.627,,10,2.7
2027-01-08T09:30:42Z,fixed,412314.990,6701324.010,90.479,,4,7.1
2027-01-08T09:30:52Z,fixed,412315.005,6701324.002,90.494,,4,8.2
2027-01-08T09:31:02Z,fixed,412314.998,6701324.013,90.500,,4,6.8
2027-01-08T09:31:12Z,fixed,412314.994,6701324.003,90.496,,4,8.8
2027-01-08T09:31:22Z,fixed,412315.006,6701324.013,90.494,,4,7.0
2027-01-08T09:31:32Z,fixed,412314.999,6701324.008,90.485,,4,6.7
