bundle,style,size,panel,side,first_layer,last_layer,shade,pieces,spare
1001,RUN-TEE,M,body,,1,20,NAVY-A,20,no
1002,RUN-TEE,M,sleeve,left,1,20,NAVY-B,20,no
1003,RUN-TEE,M,sleeve,right,1,20,NAVY-B,20,no
1004,RUN-TEE,M,collar,,1,20,NAVY-A,20,no
1014,RUN-TEE,M,collar,,1,20,NAVY-C,20,no
1101,RUN-TEE,L,body,,1,20,NAVY-A,20,no
1102,RUN-TEE,L,sleeve,left,1,20,NAVY-C,20,no
1103,RUN-TEE,L,sleeve,right,1,20,NAVY-C,20,no
1104,RUN-TEE,L,collar,,1,20,NAVY-A,20,no
8101,RUN-TEE,L,sleeve,left,,,NAVY-B,22,yes
8102,RUN-TEE,L,sleeve,right,,,NAVY-B,20,yes
9001,RUN-TEE,M,collar,,,,NAVY-B,25,yes
9002,RUN-TEE,M,collar,,,,NAVY-A,4,yes
9003,RUN-TEE,M,sleeve,left,,,NAVY-A,3,yes
