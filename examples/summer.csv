laptop,model,attempt,Wi-Fi,Bluetooth,Camera,Battery,TPM,Disk encryption,Enrollment,Keyboard
L1001,Tern 14,1,pass,pass,pass,pass,pass,pass,pass,pass
L1002,Slate 11,1,pass,pass,pass,fail,fail,fail,fail,pass
L1003,Slate 11,1,fail,fail,pass,pass,pass,pass,pass,pass
L1004,Slate 11,1,pass,pass,pass,pass,pass,pass,pass,pass
L1005,Slate 11,1,pass,pass,fail,pass,pass,pass,pass,pass
L1006,Tern 14,1,pass,pass,pass,pass,pass,pass,pass,pass
L1007,Slate 11,1,pass,pass,pass,pass,fail,fail,fail,pass
L1007,Slate 11,2,pass,pass,fail,fail,pass,fail,pass,pass
L1008,Slate 11,1,pass,pass,pass,pass,pass,pass,pass,pass
L1009,Slate 11,1,pass,pass,pass,pass,pass,pass,pass,pass
L1010,Slate 11,1,pass,pass,pass,pass,pass,pass,pass,pass
L1011,Wren Flip,1,pass,pass,pass,pass,fail,fail,fail,fail
L1012,Tern 14,1,pass,pass,pass,pass,pass,pass,pass,pass
L1013,Slate 11,1,fail,pass,pass,pass,pass,pass,pass,pass
L1014,Tern 14,1,pass,pass,pass,pass,pass,pass,pass,pass
L1015,Wren Flip,1,pass,pass,pass,pass,pass,pass,pass,pass
L1016,Wren Flip,1,pass,pass,,pass,fail,fail,fail,pass
L1017,Wren Flip,1,pass,pass,pass,pass,pass,pass,pass,pass
L1018,Slate 11,1,pass,pass,pass,pass,pass,pass,pass,pass
L1019,Slate 11,1,pass,pass,pass,pass,pass,pass,pass,pass
L1020,Slate 11,1,pass,pass,pass,pass,pass,pass,pass,pass
L1021,Slate 11,1,pass,pass,fail,pass,pass,pass,pass,pass
L1022,Slate 11,1,pass,pass,pass,fail,pass,pass,pass,pass
L1023,Slate 11,1,pass,pass,pass,fail,pass,pass,pass,pass
L1023,Slate 11,2,pass,pass,pass,pass,pass,pass,pass,pass
L1024,Wren Flip,1,pass,pass,pass,pass,fail,fail,fail,pass
L1025,Slate 11,1,pass,pass,pass,pass,pass,pass,pass,pass
L1026,Tern 14,1,pass,pass,pass,pass,pass,pass,pass,pass
L1027,Tern 14,1,pass,pass,,pass,pass,pass,pass,pass
L1028,Tern 14,1,fail,fail,pass,pass,pass,pass,pass,pass
L1028,Tern 14,2,fail,fail,pass,pass,pass,pass,pass,pass
L1029,Slate 11,1,fail,pass,fail,pass,pass,pass,pass,pass
L1030,Tern 14,1,fail,fail,pass,pass,pass,pass,pass,pass
L1030,Tern 14,2,fail,fail,pass,pass,pass,pass,,pass
L1031,Tern 14,1,pass,pass,pass,pass,pass,pass,fail,pass
L1032,Wren Flip,1,pass,pass,pass,pass,pass,pass,fail,pass
L1033,Slate 11,1,pass,pass,pass,pass,pass,pass,pass,pass
L1034,Wren Flip,1,pass,pass,pass,pass,pass,pass,pass,pass
L1035,Slate 11,1,pass,fail,pass,pass,pass,pass,pass,pass
L1036,Slate 11,1,pass,pass,pass,fail,pass,pass,pass,pass
L1037,Slate 11,1,pass,pass,pass,fail,pass,pass,pass,pass
L1038,Wren Flip,1,pass,pass,pass,pass,fail,fail,fail,pass
L1039,Wren Flip,1,pass,pass,pass,pass,pass,pass,pass,pass
L1040,Tern 14,1,fail,fail,pass,pass,pass,pass,pass,pass
L1040,Tern 14,2,pass,pass,,pass,pass,pass,pass,pass
L1041,Slate 11,1,pass,pass,pass,pass,pass,pass,pass,pass
L1042,Slate 11,1,pass,pass,pass,fail,pass,pass,pass,pass
L1043,Wren Flip,1,pass,pass,pass,pass,pass,pass,pass,pass
L1044,Tern 14,1,pass,pass,pass,pass,pass,pass,pass,pass
L1045,Slate 11,1,pass,pass,pass,fail,pass,pass,pass,pass
L1046,Slate 11,1,pass,pass,pass,fail,pass,pass,pass,pass
L1047,Slate 11,1,pass,pass,pass,pass,pass,pass,pass,pass
L1048,Tern 14,1,pass,pass,pass,pass,pass,pass,pass,pass
L1049,Tern 14,1,fail,fail,pass,pass,pass,pass,,pass
L1050,Tern 14,1,pass,pass,pass,pass,pass,pass,pass,pass
L1051,Tern 14,1,pass,pass,pass,pass,pass,pass,pass,pass
L1052,Wren Flip,1,pass,pass,pass,pass,pass,pass,pass,pass
L1053,Slate 11,1,pass,pass,pass,pass,pass,pass,pass,pass
L1054,Slate 11,1,pass,pass,pass,pass,pass,pass,pass,pass
L1055,Tern 14,1,pass,pass,pass,pass,pass,pass,pass,pass
L1056,Tern 14,1,pass,pass,pass,pass,pass,pass,pass,pass
L1057,Slate 11,1,pass,pass,pass,pass,pass,pass,pass,pass
L1058,Slate 11,1,pass,pass,pass,fail,pass,pass,pass,fail
L1059,Tern 14,1,pass,pass,pass,pass,pass,pass,pass,pass
L1060,Tern 14,1,pass,pass,pass,pass,pass,pass,fail,pass
L1061,Slate 11,1,pass,pass,pass,pass,pass,pass,pass,pass
L1062,Tern 14,1,pass,pass,pass,pass,pass,pass,pass,fail
L1062,Tern 14,2,pass,pass,pass,pass,pass,pass,pass,pass
L1063,Slate 11,1,pass,pass,pass,fail,pass,pass,pass,pass
L1064,Slate 11,1,pass,pass,pass,fail,pass,pass,pass,pass
L1065,Tern 14,1,pass,pass,pass,pass,pass,pass,pass,pass
L1066,Wren Flip,1,pass,pass,pass,pass,fail,fail,fail,pass
L1067,Tern 14,1,pass,pass,pass,pass,pass,pass,pass,pass
L1068,Slate 11,1,fail,pass,pass,pass,pass,pass,pass,pass
L1068,Slate 11,2,pass,pass,pass,pass,pass,pass,pass,pass
L1069,Tern 14,1,pass,pass,pass,pass,pass,pass,pass,pass
L1070,Wren Flip,1,pass,pass,pass,pass,pass,pass,pass,pass
L1071,Slate 11,1,pass,pass,pass,pass,pass,pass,pass,pass
L1072,Wren Flip,1,pass,pass,pass,pass,fail,fail,fail,pass
L1073,Wren Flip,1,pass,pass,pass,pass,fail,fail,fail,pass
L1074,Tern 14,1,pass,pass,pass,pass,pass,pass,pass,pass
L1075,Slate 11,1,pass,pass,pass,fail,pass,pass,pass,pass
L1076,Tern 14,1,pass,pass,pass,pass,pass,pass,pass,pass
L1077,Tern 14,1,pass,pass,pass,pass,pass,pass,pass,pass
L1078,Slate 11,1,pass,pass,pass,pass,pass,pass,pass,pass
L1079,Slate 11,1,pass,pass,pass,pass,pass,pass,pass,pass
L1080,Wren Flip,1,pass,pass,pass,pass,fail,pass,pass,pass
L1081,Tern 14,1,pass,pass,pass,pass,pass,pass,pass,pass
L1082,Slate 11,1,pass,pass,pass,pass,pass,pass,pass,pass
L1083,Slate 11,1,pass,pass,pass,pass,pass,pass,pass,pass
L1084,Slate 11,1,pass,pass,pass,fail,pass,pass,pass,pass
L1085,Slate 11,1,pass,pass,pass,fail,pass,pass,pass,pass
L1086,Wren Flip,1,pass,pass,pass,pass,fail,fail,fail,pass
L1086,Wren Flip,2,fail,pass,pass,pass,fail,fail,fail,pass
L1087,Wren Flip,1,pass,pass,pass,pass,pass,pass,pass,pass
L1088,Slate 11,1,pass,pass,pass,pass,pass,pass,pass,fail
L1088,Slate 11,2,pass,pass,fail,pass,pass,pass,pass,pass
L1089,Slate 11,1,pass,pass,pass,pass,pass,pass,pass,pass
L1090,Tern 14,1,fail,fail,pass,pass,pass,pass,,pass
L1091,Slate 11,1,pass,pass,pass,fail,pass,pass,pass,pass
L1092,Wren Flip,1,pass,pass,,pass,pass,pass,pass,pass
L1093,Tern 14,1,pass,pass,pass,pass,pass,pass,pass,pass
L1094,Tern 14,1,pass,pass,pass,pass,pass,pass,pass,pass
L1095,Slate 11,1,pass,pass,pass,fail,pass,pass,pass,fail
L1095,Slate 11,2,pass,pass,pass,fail,pass,pass,pass,pass
L1096,Slate 11,1,pass,pass,pass,pass,pass,pass,pass,pass
L1097,Slate 11,1,pass,pass,pass,fail,pass,pass,pass,pass
L1098,Tern 14,1,pass,pass,,pass,pass,pass,pass,pass
L1099,Slate 11,1,pass,pass,pass,pass,pass,pass,pass,pass
L1100,Slate 11,1,pass,pass,pass,pass,pass,pass,pass,pass
L1101,Slate 11,1,pass,pass,pass,pass,pass,pass,pass,pass
L1102,Slate 11,1,pass,pass,pass,pass,pass,pass,pass,pass
L1103,Slate 11,1,pass,pass,pass,pass,pass,pass,pass,pass
L1104,Wren Flip,1,pass,pass,pass,fail,pass,pass,pass,pass
L1105,Tern 14,1,pass,pass,pass,pass,pass,pass,fail,pass
L1106,Wren Flip,1,pass,pass,pass,pass,fail,fail,fail,fail
L1107,Slate 11,1,pass,pass,pass,pass,pass,pass,pass,pass
L1108,Tern 14,1,pass,pass,pass,pass,pass,pass,pass,pass
L1109,Slate 11,1,pass,pass,pass,fail,pass,pass,pass,pass
L1110,Tern 14,1,fail,fail,pass,pass,pass,pass,,pass
L1111,Slate 11,1,pass,pass,pass,pass,pass,pass,pass,pass
L1112,Slate 11,1,fail,pass,pass,fail,pass,pass,pass,pass
L1113,Slate 11,1,pass,pass,pass,fail,pass,pass,pass,pass
L1113,Slate 11,2,pass,pass,pass,pass,pass,pass,pass,pass
L1114,Tern 14,1,fail,fail,pass,pass,pass,pass,,pass
L1114,Tern 14,2,pass,pass,pass,pass,pass,pass,fail,pass
L1115,Slate 11,1,pass,pass,pass,pass,pass,pass,pass,pass
L1116,Slate 11,1,pass,pass,pass,fail,pass,pass,pass,pass
L1117,Slate 11,1,pass,pass,pass,pass,pass,pass,fail,pass
L1118,Tern 14,1,fail,fail,pass,fail,pass,pass,,pass
L1119,Tern 14,1,pass,pass,pass,pass,fail,pass,pass,pass
L1119,Tern 14,2,pass,pass,pass,pass,pass,pass,pass,pass
L1120,Tern 14,1,pass,pass,pass,pass,pass,pass,pass,pass
L1121,Tern 14,1,pass,pass,pass,pass,pass,pass,pass,pass
L1122,Slate 11,1,pass,pass,fail,pass,pass,pass,pass,fail
L1123,Slate 11,1,pass,pass,pass,pass,pass,pass,pass,pass
L1124,Slate 11,1,pass,pass,pass,pass,pass,pass,pass,pass
L1125,Tern 14,1,pass,pass,pass,fail,pass,pass,pass,pass
L1126,Slate 11,1,pass,pass,pass,fail,pass,pass,pass,pass
L1127,Wren Flip,1,pass,pass,pass,pass,pass,pass,pass,pass
L1128,Tern 14,1,pass,pass,pass,pass,pass,pass,pass,pass
L1129,Slate 11,1,pass,pass,pass,fail,pass,pass,pass,pass
L1130,Tern 14,1,pass,pass,pass,pass,pass,pass,pass,pass
L1131,Slate 11,1,pass,pass,pass,fail,pass,pass,pass,pass
L1132,Slate 11,1,pass,pass,pass,fail,pass,pass,pass,pass
L1132,Slate 11,2,pass,pass,pass,pass,pass,pass,pass,pass
L1133,Slate 11,1,pass,pass,pass,fail,pass,pass,pass,fail
L1134,Slate 11,1,pass,pass,pass,fail,pass,pass,pass,pass
L1135,Tern 14,1,pass,pass,fail,pass,pass,pass,pass,pass
L1136,Slate 11,1,fail,pass,pass,pass,pass,pass,pass,pass
L1137,Wren Flip,1,pass,pass,pass,pass,pass,pass,pass,pass
L1138,Slate 11,1,pass,pass,pass,pass,pass,pass,pass,pass
L1139,Tern 14,1,pass,pass,pass,pass,pass,pass,pass,pass
L1140,Wren Flip,1,pass,pass,fail,pass,pass,pass,pass,pass
L1140,Wren Flip,2,pass,pass,pass,pass,pass,pass,pass,pass
L1141,Tern 14,1,pass,pass,pass,pass,pass,pass,pass,pass
L1142,Slate 11,1,fail,fail,pass,pass,pass,fail,pass,pass
L1143,Tern 14,1,pass,pass,pass,fail,pass,pass,pass,pass
L1144,Tern 14,1,fail,fail,pass,pass,pass,pass,,pass
L1145,Tern 14,1,fail,pass,pass,pass,fail,fail,fail,pass
L1146,Slate 11,1,pass,pass,pass,fail,pass,pass,pass,pass
L1146,Slate 11,2,pass,pass,pass,pass,pass,pass,pass,pass
L1147,Slate 11,1,pass,pass,pass,pass,pass,pass,pass,pass
L1148,Tern 14,1,pass,pass,pass,pass,pass,pass,fail,pass
L1149,Tern 14,1,fail,fail,pass,pass,pass,pass,pass,pass
L1150,Slate 11,1,pass,pass,pass,fail,pass,pass,pass,pass
L1151,Wren Flip,1,pass,pass,pass,fail,pass,pass,pass,pass
L1152,Slate 11,1,pass,pass,pass,pass,pass,pass,pass,pass
L1153,Tern 14,1,fail,fail,pass,pass,pass,pass,,pass
L1154,Slate 11,1,pass,pass,fail,pass,pass,pass,pass,pass
L1155,Slate 11,1,pass,pass,pass,pass,pass,pass,pass,pass
L1156,Tern 14,1,pass,pass,pass,pass,pass,pass,pass,pass
L1157,Slate 11,1,pass,pass,,fail,pass,pass,pass,fail
L1158,Wren Flip,1,pass,pass,pass,pass,fail,fail,fail,pass
L1159,Slate 11,1,pass,pass,pass,fail,pass,pass,pass,pass
L1159,Slate 11,2,pass,pass,pass,pass,pass,pass,pass,pass
L1160,Slate 11,1,pass,pass,pass,pass,pass,pass,pass,pass
L1161,Slate 11,1,fail,fail,pass,pass,pass,pass,,pass
L1162,Tern 14,1,fail,fail,pass,pass,pass,pass,,pass
L1163,Wren Flip,1,pass,pass,pass,pass,pass,pass,pass,pass
L1164,Slate 11,1,pass,pass,pass,fail,pass,pass,pass,fail
L1165,Slate 11,1,fail,fail,pass,pass,pass,pass,pass,pass
L1165,Slate 11,2,pass,pass,pass,pass,pass,pass,pass,pass
L1166,Slate 11,1,pass,pass,pass,pass,pass,pass,pass,pass
L1167,Tern 14,1,pass,pass,pass,pass,pass,pass,pass,pass
L1168,Slate 11,1,fail,pass,pass,pass,pass,pass,pass,pass
L1169,Tern 14,1,fail,fail,pass,pass,pass,pass,pass,fail
L1170,Slate 11,1,pass,pass,pass,fail,pass,pass,pass,pass
L1171,Slate 11,1,pass,pass,pass,pass,pass,pass,pass,pass
L1172,Wren Flip,1,pass,pass,pass,pass,pass,pass,pass,pass
L1173,Tern 14,1,fail,fail,pass,pass,fail,fail,fail,pass
L1174,Wren Flip,1,pass,pass,pass,pass,pass,pass,pass,pass
L1175,Tern 14,1,pass,pass,pass,pass,pass,pass,pass,pass
L1176,Wren Flip,1,pass,pass,pass,pass,pass,pass,pass,pass
L1177,Slate 11,1,pass,pass,pass,pass,pass,pass,fail,pass
L1177,Slate 11,2,pass,pass,pass,pass,pass,pass,pass,pass
L1178,Wren Flip,1,pass,pass,pass,pass,pass,pass,pass,fail
L1179,Tern 14,1,fail,pass,,pass,pass,pass,pass,pass
L1180,Slate 11,1,pass,pass,pass,pass,pass,pass,pass,pass
L1181,Tern 14,1,fail,fail,pass,fail,pass,pass,pass,pass
L1181,Tern 14,2,fail,fail,pass,pass,pass,pass,pass,pass
L1182,Wren Flip,1,pass,pass,pass,pass,pass,pass,pass,fail
L1183,Tern 14,1,fail,fail,,fail,pass,pass,pass,pass
L1184,Wren Flip,1,pass,pass,pass,pass,fail,fail,fail,pass
L1185,Slate 11,1,pass,pass,pass,pass,pass,pass,pass,pass
L1186,Slate 11,1,pass,pass,pass,pass,pass,pass,pass,pass
L1187,Slate 11,1,pass,pass,pass,pass,pass,pass,pass,pass
L1188,Tern 14,1,fail,fail,pass,pass,pass,pass,pass,pass
L1189,Slate 11,1,pass,pass,pass,pass,pass,pass,pass,fail
L1190,Slate 11,1,pass,pass,pass,pass,pass,pass,fail,pass
L1191,Tern 14,1,pass,pass,pass,pass,pass,pass,pass,pass
L1192,Slate 11,1,pass,pass,pass,pass,pass,pass,pass,pass
L1193,Slate 11,1,pass,pass,pass,pass,fail,fail,fail,pass
L1194,Tern 14,1,fail,fail,pass,pass,pass,pass,pass,pass
L1195,Slate 11,1,fail,pass,pass,fail,pass,pass,fail,pass
L1196,Tern 14,1,pass,pass,pass,pass,pass,pass,pass,pass
L1197,Slate 11,1,pass,pass,pass,pass,pass,pass,pass,pass
L1198,Wren Flip,1,pass,pass,pass,pass,pass,pass,pass,pass
L1199,Wren Flip,1,pass,pass,pass,pass,pass,pass,pass,pass
L1200,Wren Flip,1,pass,pass,pass,pass,fail,fail,fail,pass
L1201,Slate 11,1,fail,pass,pass,fail,pass,pass,pass,pass
L1202,Tern 14,1,pass,pass,pass,pass,pass,pass,pass,pass
L1203,Slate 11,1,pass,pass,pass,fail,pass,pass,pass,pass
L1203,Slate 11,2,pass,pass,pass,pass,pass,pass,pass,pass
L1204,Wren Flip,1,pass,pass,pass,pass,pass,pass,fail,pass
L1205,Tern 14,1,pass,pass,fail,pass,pass,pass,pass,pass
L1205,Tern 14,2,fail,fail,fail,pass,pass,pass,pass,pass
L1206,Slate 11,1,pass,pass,pass,fail,pass,pass,pass,pass
L1206,Slate 11,2,pass,pass,pass,fail,pass,pass,pass,fail
L1207,Slate 11,1,pass,pass,fail,pass,pass,pass,pass,pass
L1208,Slate 11,1,pass,pass,,pass,pass,pass,fail,pass
L1209,Wren Flip,1,pass,pass,pass,pass,pass,pass,pass,pass
L1210,Slate 11,1,pass,pass,pass,pass,pass,pass,pass,pass
L1211,Slate 11,1,pass,pass,pass,pass,pass,pass,pass,pass
L1212,Slate 11,1,pass,pass,pass,pass,pass,pass,pass,pass
L1213,Tern 14,1,fail,fail,pass,pass,pass,pass,pass,pass
L1214,Slate 11,1,pass,pass,pass,pass,pass,pass,pass,pass
L1215,Slate 11,1,pass,pass,pass,fail,pass,pass,pass,pass
L1215,Slate 11,2,pass,pass,pass,pass,pass,pass,pass,pass
L1216,Tern 14,1,fail,fail,pass,pass,pass,pass,pass,pass
L1217,Slate 11,1,pass,pass,pass,fail,pass,pass,pass,pass
L1217,Slate 11,2,pass,pass,pass,pass,pass,pass,pass,pass
L1218,Wren Flip,1,pass,pass,pass,pass,pass,pass,fail,pass
L1219,Slate 11,1,pass,pass,pass,pass,pass,pass,pass,pass
L1220,Tern 14,1,fail,fail,pass,fail,pass,pass,pass,pass
L1220,Tern 14,2,pass,pass,pass,pass,fail,fail,fail,pass
L1221,Wren Flip,1,pass,pass,pass,pass,fail,fail,fail,pass
L1222,Slate 11,1,pass,pass,pass,pass,pass,pass,pass,fail
L1223,Slate 11,1,pass,pass,pass,fail,fail,fail,fail,pass
L1224,Slate 11,1,pass,pass,pass,fail,pass,pass,pass,pass
L1225,Slate 11,1,pass,pass,pass,pass,pass,pass,pass,fail
L1225,Slate 11,2,pass,pass,,pass,pass,pass,pass,pass
L1226,Wren Flip,1,pass,pass,pass,pass,fail,fail,fail,pass
L1227,Slate 11,1,pass,pass,pass,fail,pass,pass,pass,pass
L1228,Slate 11,1,pass,pass,pass,pass,pass,pass,pass,pass
L1229,Tern 14,1,pass,pass,pass,pass,pass,pass,pass,pass
L1230,Wren Flip,1,pass,pass,pass,pass,fail,fail,fail,pass
L1231,Slate 11,1,pass,pass,pass,pass,pass,pass,pass,pass
L1232,Tern 14,1,pass,fail,pass,pass,pass,pass,pass,pass
L1233,Slate 11,1,pass,pass,pass,pass,pass,pass,pass,pass
L1234,Tern 14,1,fail,fail,pass,pass,pass,pass,,fail
L1234,Tern 14,2,pass,pass,pass,pass,pass,pass,pass,pass
L1235,Slate 11,1,pass,pass,pass,pass,pass,pass,pass,pass
L1236,Slate 11,1,pass,pass,pass,pass,pass,pass,pass,pass
L1237,Slate 11,1,pass,pass,pass,pass,pass,pass,pass,pass
L1238,Tern 14,1,pass,pass,pass,pass,pass,pass,pass,pass
L1239,Slate 11,1,pass,pass,pass,pass,pass,pass,pass,fail
L1239,Slate 11,2,pass,pass,pass,fail,pass,pass,pass,pass
L1240,Slate 11,1,pass,pass,pass,fail,fail,fail,fail,pass
L1241,Slate 11,1,pass,pass,pass,fail,pass,pass,pass,pass
L1242,Slate 11,1,pass,pass,pass,fail,pass,pass,pass,pass
L1243,Slate 11,1,pass,pass,pass,fail,pass,pass,pass,pass
L1244,Tern 14,1,pass,pass,,fail,pass,pass,pass,pass
L1245,Tern 14,1,pass,pass,pass,pass,fail,pass,pass,pass
L1246,Slate 11,1,pass,pass,fail,fail,pass,pass,pass,pass
L1247,Slate 11,1,pass,pass,pass,pass,pass,pass,pass,fail
L1247,Slate 11,2,fail,pass,pass,pass,pass,pass,pass,pass
L1248,Slate 11,1,pass,pass,pass,pass,pass,pass,pass,pass
L1249,Tern 14,1,pass,pass,pass,pass,pass,pass,pass,pass
L1250,Tern 14,1,pass,pass,pass,pass,pass,pass,pass,pass
L1251,Tern 14,1,pass,pass,pass,pass,pass,pass,pass,pass
L1252,Slate 11,1,pass,pass,pass,pass,pass,pass,pass,pass
L1253,Slate 11,1,pass,pass,,pass,pass,pass,pass,pass
L1254,Tern 14,1,fail,fail,pass,fail,pass,pass,pass,fail
L1254,Tern 14,2,pass,pass,pass,pass,pass,pass,pass,pass
L1255,Slate 11,1,pass,pass,pass,pass,pass,pass,pass,pass
L1256,Wren Flip,1,pass,pass,fail,pass,fail,fail,fail,pass
L1257,Wren Flip,1,fail,fail,pass,pass,pass,pass,pass,pass
L1258,Tern 14,1,fail,fail,pass,pass,pass,pass,fail,pass
L1259,Tern 14,1,fail,fail,,fail,pass,pass,pass,pass
L1260,Slate 11,1,pass,pass,pass,pass,pass,pass,pass,pass
L1261,Tern 14,1,fail,fail,pass,pass,pass,pass,pass,pass
L1261,Tern 14,2,fail,fail,pass,pass,pass,pass,pass,pass
L1262,Slate 11,1,pass,pass,pass,pass,pass,pass,pass,pass
L1263,Tern 14,1,fail,fail,pass,pass,pass,pass,,pass
L1264,Tern 14,1,fail,fail,pass,pass,pass,fail,pass,pass
L1265,Slate 11,1,pass,pass,pass,pass,fail,fail,fail,pass
L1266,Wren Flip,1,pass,pass,pass,pass,fail,fail,fail,pass
L1267,Wren Flip,1,pass,pass,pass,pass,pass,pass,pass,fail
L1268,Slate 11,1,pass,pass,pass,fail,pass,pass,pass,pass
L1268,Slate 11,2,pass,pass,pass,fail,pass,pass,pass,fail
L1269,Tern 14,1,pass,pass,pass,pass,fail,fail,fail,pass
L1270,Tern 14,1,pass,pass,,pass,pass,pass,pass,pass
L1271,Slate 11,1,pass,pass,pass,pass,pass,pass,pass,pass
L1272,Tern 14,1,pass,pass,pass,pass,pass,pass,pass,pass
L1273,Wren Flip,1,pass,pass,pass,pass,pass,pass,pass,pass
L1274,Slate 11,1,pass,pass,pass,pass,pass,pass,pass,pass
L1275,Slate 11,1,pass,pass,pass,pass,pass,pass,pass,pass
L1276,Tern 14,1,pass,pass,pass,pass,pass,pass,pass,pass
L1277,Slate 11,1,pass,pass,pass,fail,pass,pass,pass,pass
L1278,Wren Flip,1,pass,pass,pass,pass,pass,pass,pass,pass
L1279,Wren Flip,1,pass,pass,fail,fail,fail,fail,fail,fail
L1279,Wren Flip,2,pass,pass,pass,pass,fail,fail,fail,pass
L1280,Slate 11,1,pass,pass,pass,pass,pass,pass,pass,pass
L1281,Slate 11,1,pass,pass,pass,pass,pass,pass,pass,pass
L1282,Wren Flip,1,pass,pass,pass,pass,pass,pass,pass,pass
L1283,Wren Flip,1,pass,pass,,pass,pass,pass,pass,pass
L1284,Tern 14,1,fail,fail,pass,pass,pass,pass,pass,pass
L1285,Wren Flip,1,pass,pass,pass,pass,pass,pass,pass,pass
L1286,Slate 11,1,pass,pass,pass,pass,pass,pass,pass,pass
L1287,Tern 14,1,pass,pass,pass,fail,pass,pass,pass,pass
L1288,Wren Flip,1,pass,pass,pass,pass,fail,fail,fail,pass
L1289,Slate 11,1,fail,fail,pass,fail,pass,pass,pass,pass
L1290,Tern 14,1,fail,fail,pass,pass,pass,pass,pass,pass
L1290,Tern 14,2,pass,pass,pass,pass,pass,pass,pass,pass
L1291,Tern 14,1,pass,pass,pass,pass,pass,pass,pass,pass
L1292,Tern 14,1,fail,fail,pass,pass,pass,pass,pass,pass
L1293,Slate 11,1,pass,pass,,fail,pass,pass,fail,pass
L1294,Slate 11,1,pass,pass,pass,pass,pass,pass,pass,pass
L1295,Tern 14,1,pass,pass,pass,pass,pass,pass,pass,pass
L1296,Slate 11,1,pass,pass,pass,fail,pass,pass,pass,fail
L1297,Slate 11,1,pass,pass,pass,fail,pass,pass,pass,pass
L1298,Wren Flip,1,pass,pass,pass,pass,fail,fail,fail,pass
L1299,Wren Flip,1,pass,fail,pass,pass,fail,fail,fail,fail
L1300,Tern 14,1,pass,pass,pass,pass,pass,pass,fail,pass
