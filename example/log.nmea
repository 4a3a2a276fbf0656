$GNGGA,090000.00,6024.1234001,N,02506.5678038,E,4,10,0.9,68.005,M,18.200,M,1.0,0000*6A
$GNRMC,090000.00,A,6024.1234001,N,02506.5678038,E,0.0,,080127,,,R*7B
$GNGSA,A,3,02,05,07,09,13,15,18,20,,,,,2.1,0.9,1.9,1*37
$GNGST,090000.00,0.5,,,,0.011,0.009,0.021*61
$GNGGA,090005.00,6024.1233991,N,02506.5677964,E,4,11,0.9,67.997,M,18.200,M,1.0,0000*6B
$GNGGA,090010.00,6024.1233999,N,02506.5678022,E,4,11,0.9,67.994,M,18.200,M,1.0,0000*60
$GNGGA,090015.00,6024.1233995,N,02506.5677952,E,4,09,0.9,68.006,M,18.200,M,1.0,0000*6C
$GNGGA,090020.00,6024.1233980,N,02506.5677955,E,4,12,0.9,67.999,M,18.200,M,1.0,0000*63
$GNRMC,090020.00,A,6024.1233980,N,02506.5677955,E,0.0,,080127,,,R*73
$GNGSA,A,3,02,05,07,09,13,15,18,20,,,,,2.1,0.9,1.9,1*37
$GNGST,090020.00,0.5,,,,0.011,0.009,0.021*63
$GNGGA,090025.00,6024.1234067,N,02506.5678120,E,5,12,0.9,67.884,M,18.200,M,1.0,0000*68
$GNGGA,090030.00,6024.1234025,N,02506.5678014,E,4,10,0.9,67.992,M,18.200,M,1.0,0000*69
$GNGGA,090035.00,6024.1234004,N,02506.5678034,E,4,11,0.9,67.995,M,18.200,M,1.0,0000*6B
$GNGGA,090040.00,6024.1233979,N,02506.5678033,E,4,11,0.9,68.003,M,18.200,M,1.0,0000*63
$GNRMC,090040.00,A,6024.1233979,N,02506.5678033,E,0.0,,080127,,,R*75
$GNGSA,A,3,02,05,07,09,13,15,18,20,,,,,2.1,0.9,1.9,1*37
$GNGST,090040.00,0.5,,,,0.011,0.009,0.021*65
$GNGGA,090045.00,6024.1233998,N,02506.5677995,E,4,11,0.9,68.001,M,18.200,M,1.0,0000*61
$GNGGA,090050.00,6024.1234008,N,02506.5678076,E,4,11,0.9,68.002,M,18.200,M,1.0,0000*6A
$GNGGA,090300.00,6024.1420971,N,02506.6337950,E,4,12,0.9,70.905,M,18.200,M,1.0,0000*6C
$GNRMC,090300.00,A,6024.1420971,N,02506.6337950,E,0.0,,080127,,,R*7F
$GNGSA,A,3,02,05,07,09,13,15,18,20,,,,,2.1,0.9,1.9,1*37
$GNGST,090300.00,0.5,,,,0.011,0.009,0.021*62
$GNGGA,090305.00,6024.1420988,N,02506.6338032,E,4,12,0.9,70.901,M,18.200,M,1.0,0000*69
$GNGGA,090310.00,6024.1421014,N,02506.6338006,E,4,10,0.9,70.899,M,18.200,M,1.0,0000*65
$GNGGA,090315.00,6024.1421022,N,02506.6337997,E,4,09,0.9,70.899,M,18.200,M,1.0,0000*63
$GNGGA,090320.00,6024.1420987,N,02506.6337962,E,4,08,0.9,70.898,M,18.200,M,1.0,0000*68
$GNRMC,090320.00,A,6024.1420987,N,02506.6337962,E,0.0,,080127,,,R*75
$GNGSA,A,3,02,05,07,09,13,15,18,20,,,,,2.1,0.9,1.9,1*37
$GNGST,090320.00,0.5,,,,0.011,0.009,0.021*60
$GNGGA,090325.00,6024.1417907,N,02506.6341195,E,5,12,0.9,70.089,M,18.200,M,1.0,0000*62
$GNGGA,090330.00,6024.1418308,N,02506.6340299,E,5,11,0.9,70.132,M,18.200,M,1.0,0000*60
$GNGGA,090335.00,6024.1418023,N,02506.6342028,E,4,11,0.9,70.101,M,18.200,M,1.0,0000*64
$GNGGA,090340.00,6024.1417998,N,02506.6341972,E,4,08,0.9,70.102,M,18.200,M,1.0,0000*6E
$GNRMC,090340.00,A,6024.1417998,N,02506.6341972,E,0.0,,080127,,,R*79
$GNGSA,A,3,02,05,07,09,13,15,18,20,,,,,2.1,0.9,1.9,1*37
$GNGST,090340.00,0.5,,,,0.011,0.009,0.021*66
$GNGGA,090345.00,6024.1418020,N,02506.6342011,E,4,08,0.9,70.095,M,18.200,M,1.0,0000*6E
$GNGGA,090350.00,6024.1418014,N,02506.6341936,E,4,10,0.9,70.096,M,18.200,M,1.0,0000*68
$GNGGA,090355.00,6024.1417946,N,02506.6341996,E,4,10,0.9,70.102,M,18.200,M,1.0,0000*6A
$GNGGA,090405.00,6024.1418013,N,02506.6339146,E,5,11,0.9,71.592,M,18.200,M,1.0,0000*68
$GNGGA,090410.00,6024.1417997,N,02506.6342023,E,4,08,0.9,71.705,M,18.200,M,1.0,0000*6D
$GNGGA,090415.00,6024.1417998,N,02506.6341990,E,4,11,0.9,71.702,M,18.200,M,1.0,0000*6A
$GNGGA,090420.00,6024.1417978,N,02506.6342042,E,4,11,0.9,71.696,M,18.200,M,1.0,0000*6B
$GNRMC,090420.00,A,6024.1417978,N,02506.6342042,E,0.0,,080127,,,R*7F
$GNGSA,A,3,02,05,07,09,13,15,18,20,,,,,2.1,0.9,1.9,1*37
$GNGST,090420.00,0.5,,,,0.011,0.009,0.021*67
$GNGGA,090425.00,6024.1417984,N,02506.6341961,E,4,12,0.9,71.697,M,18.200,M,1.0,0000*64
$GNGGA,090430.00,6024.1417997,N,02506.6342042,E,4,09,0.9,71.705,M,18.200,M,1.0,0000*69
