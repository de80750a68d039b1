Encore 1 | The Boomerang, arms hitch arms | perch 2200, pull 50, knees arms arms hitch arms knees waist | 455.94401510859944,388.67446026898347 352.4017059607045,478.1536355476147 438.29401829060737,650.6455435294225 230.09787204467352,684.283110759612
Encore 2 | The Windmill, arms arms arms | perch 2200, pull 55, arms arms arms waist waist arms | 597.3060064460536,411.188702165458 334.42490247640393,415.1182978168599 365.7469332308614,580.980142886913 624.4112715122377,703.214301711201 855.6705524932354,688.5844790735922
Encore 3 | The Boomerang, arms hitch arms | perch 2200, pull 50, hitch knees knees arms hitch arms knot waist knees | 462.61381512545574,461.29751710133684 268.6757448145627,512.4758548435818 783.2285212144681,734.4589273286228
Encore 4 | The Barrel, knees knees knees | perch 2200, pull 65, waist hitch knees knot waist knot knees knees knees knees waist | 855.0834704807162,335.88800923898987 548.5851016371946,479.42052876850545 722.9462377966897,583.4130851645909 926.0951603647109,559.9424926378902
Encore 5 | The Barrel, knees knees knees | perch 2200, pull 60, knees hitch arms waist knot knees knees knees knees | 618.9292641469109,428.37093988529284 899.828502402522,471.6005229910736 566.723727148819,588.7912385609171 313.642812218871,550.7665471864068 332.9911191363421,684.8195167779356
Encore 6 | The Boomerang, arms hitch arms | perch 2200, pull -50, knees knees knot waist knees arms hitch arms hitch | 829.8503925094642,404.94572082066014 644.1019999859622,477.39775889547707 686.1445613025693,713.5778736918011
Encore 7 | The Boomerang, arms hitch arms | perch 2200, pull 45, hitch arms hitch arms waist knot knees arms hitch | 754.0042342555213,460.13984631672736 852.7739536059509,568.0899166249133 469.005514241358,644.6408339644936 259.36869647778093,624.1278546010814
Encore 8 | The Hummingbird, waist knot waist | perch 2200, pull 55, hitch arms waist knot waist knot knot knees knot arms hitch | 595.0727190495929,487.56946802091807 386.79496468719253,487.9897774029686 905.6550423004317,522.8614156012537 572.0291744860998,634.982681302875 369.19276057379795,681.7829485786625
Encore 9 | The Windmill, arms arms arms | perch 2200, pull 45, knees waist arms arms arms hitch hitch waist | 393.4700471420658,374.4250842884634 665.4332864827843,624.2075673556693 924.3111595186525,717.1030790959865
Encore 10 | The Second Thought, knees knot hitch waist | perch 2200, pull 40, arms waist knees knot hitch waist knees waist arms | 467.359604963043,430.58299370996195 545.5835299413756,566.8048424527155 801.0885109985687,548.8729788780099 389.47635407788096,686.8602889350725
Encore 11 | The Barrel, knees knees knees | perch 2200, pull 65, knot arms knot knees knees knees hitch waist knees waist | 333.94557081800235,290.25993286886273 632.490146876673,488.5779727430157 938.5072968816444,368.7383360032886 707.7227265123935,606.8943936557409 287.1403636073088,663.9708511032883
Encore 12 | The Barrel, knees knees knees | perch 2200, pull -45, hitch hitch hitch knees knot knees knees knees knot arms waist | 579.9027966262531,469.36804348357316 583.5442503439631,614.7420397712174 287.6401295579412,625.4505778663612
Encore 13 | The Barrel, knees knees knees | perch 2200, pull -40, hitch knees knees knees knees arms arms hitch | 578.244546805842,444.33275357538827 749.5427178393419,466.38009450716567 720.1167446148636,621.3934584308764 399.51759650189854,730.1401767485185
Encore 14 | The Boomerang, arms hitch arms | perch 2200, pull -65, hitch arms waist arms hitch arms knees waist | 354.04159475200703,319.6447536693666 573.056252470434,484.28045154314077 942.7808804169263,437.6212134214437 989.4718221369424,568.4112349865228 783.8691133026236,750.4842989604726
Encore 15 | The Boomerang, arms hitch arms | perch 2200, pull -65, knees waist knees arms hitch arms arms | 883.3486954416073,311.90431900154454 813.8603942509113,467.5353516835805 897.574259161866,691.6302853782103
Encore 16 | The Second Thought, knees knot hitch waist | perch 2200, pull -40, knot arms knot arms knees knot hitch waist knees hitch | 755.7142379074216,396.96370487878676 379.10790142847816,452.38383074948183 583.1671703537779,653.6487078368061 885.747460559614,707.0481251764176
Encore 17 | The Switchback, knees hitch knees | perch 2200, pull -45, knees hitch knees waist knot arms knees waist knees hitch | 546.7778937968648,434.5132325634274 374.5089844800082,460.5890472204526 701.3526611456125,541.0531322124953 871.8174962313187,594.1974699882348 666.8304234525197,759.7740697437882
Encore 18 | The Boomerang, arms hitch arms | perch 2200, pull 60, knot hitch hitch arms arms hitch arms waist waist knot | 331.16015777652893,290.54500550564495 835.4689658922697,589.9211198795517 287.98465729004454,719.7414278206485
Encore 19 | The Boomerang, arms hitch arms | perch 2200, pull 50, waist arms hitch knot knot arms hitch arms knot hitch | 411.19060660174404,366.1182046960733 554.857533758395,518.1266258265487 643.6525269360352,677.8815415473587 902.1079850948438,734.6180073050501
Encore 20 | The Boomerang, arms hitch arms | perch 2200, pull 40, knees hitch arms hitch arms knees knees knees | 621.4751287744541,437.63732372131824 788.6874460791677,479.5033859828707 680.4642414646823,639.0350770629443 497.3634201748123,702.358181525966 355.23054729904334,724.4193526560126
Encore 21 | The Windmill, arms arms arms | perch 2200, pull 40, waist knees arms arms arms waist hitch hitch | 426.31729009180754,370.00815395082094 476.663255541755,512.6726126287833 885.8657670521932,692.1929285765993
Encore 22 | The Second Thought, knees knot hitch waist | perch 2200, pull 50, knot knees arms knees knot hitch waist knees knees knot | 531.9505879813175,447.9897170644872 820.3189030366656,497.6752886363366 680.857387694457,623.8109148895593 920.7071462892512,681.6721442817845
Encore 23 | The Funnel, arms knees waist | perch 2200, pull -55, knees knees knot arms knees waist knot hitch knees knot | 834.4011868798104,401.5735765262134 604.3674305513621,482.5757067756219 303.36196752360036,573.0957334613197 629.702330197926,735.6171168586017 952.8402847972316,661.9158447046283
Encore 24 | The Hummingbird, waist knot waist | perch 2200, pull 55, hitch knees arms arms hitch waist knot waist knot knot knot | 253.97264540572564,534.6173971770428 631.9624269043184,731.8046145567872 999.5852879101319,676.7619685066313
Encore 25 | The Second Thought, knees knot hitch waist | perch 2200, pull -40, waist arms hitch knot knees knot hitch waist hitch arms waist | 777.3667351056706,389.9888185882181 631.8390527538124,520.0229234816907 355.1321929681424,559.929534163803 445.2687938918086,741.4771015594519
Encore 26 | The Barrel, knees knees knees | perch 2200, pull -65, hitch waist arms hitch knees knees knees hitch arms | 520.2548843314653,434.49045926848544 743.2208993418665,472.2499365489901 396.76178167620105,546.8306323054178 212.73409569842403,536.4371393214084 292.05774185768706,647.9631310850324
Encore 27 | The Barrel, knees knees knees | perch 2200, pull 45, knees hitch knot waist knees knees knees hitch arms hitch knot | 756.1714388139225,419.90223051502585 359.7883394515185,535.3474577636445 454.06395269942686,658.5698462794918
Encore 28 | The Spinning Top, waist waist waist waist | perch 2200, pull 50, waist arms waist waist waist waist waist waist knees waist waist | 406.2238009286523,366.0834559937654 565.9065715382341,548.7348233301266 809.0141361974288,639.276233665396 309.03665406302923,730.2899509762452
Encore 29 | The Boomerang, arms hitch arms | perch 2200, pull -60, arms arms hitch arms waist knees knees | 748.2638140121227,422.2172202860332 877.4490307542901,401.30537312019686 933.4138846385301,556.8692231559551 716.1799911783796,716.1121701818226 257.6899305993621,726.8302885282158
Encore 30 | The Windmill, arms arms arms | perch 2200, pull 65, knot hitch arms arms arms knot arms | 551.3695013518754,444.7825877931931 958.9328705527139,527.6336303768127 295.26845752510746,676.0025059851474
Encore 31 | The Boomerang, arms hitch arms | perch 2200, pull 55, waist waist knot arms hitch arms hitch arms hitch knot | 376.3947748276969,332.5586800665843 849.2586275026442,440.1402242180953 729.9315493101093,679.2447305609737 925.8285700321953,693.1135821309074
Encore 32 | The Switchback, knees hitch knees | perch 2200, pull 65, arms arms knees knees hitch knees hitch knees | 545.1216595453974,423.5151686939422 250.72535532523221,403.4481019041505 428.21076040438123,614.5878926921199 647.8314286618424,680.0645341250116 357.50651250194255,751.9833143826432
Encore 33 | The Funnel, arms knees waist | perch 2200, pull 55, knees arms hitch arms knees waist hitch knot knees | 332.2332103630202,379.84496953976173 378.38329038024955,596.4324969996645 943.2637475784993,683.594549838831
Encore 34 | The Boomerang, arms hitch arms | perch 2200, pull 55, knees waist knees hitch hitch arms hitch arms knot waist | 343.76900342317316,360.9245031244796 405.1642818880411,516.9444143536689 726.0893143258887,648.0321628838497 282.9947057803853,747.4660853889998
Encore 35 | The Barrel, knees knees knees | perch 2200, pull -55, knees arms knees knot knees knees knees waist hitch | 851.4400049336136,375.7171397011113 754.8363615182453,559.0020374708315 432.5156127354369,571.6087520203655 268.66906503773174,525.8624341888495 566.1910637183178,753.1387153737151
Encore 36 | The Boomerang, arms hitch arms | perch 2200, pull -45, arms knot waist knees arms hitch arms waist | 791.4775870196928,406.48434980124364 556.639016831904,504.6389213987226 350.7842180595674,576.8173210063696
Encore 37 | The Spinning Top, waist waist waist waist | perch 2200, pull -55, arms waist arms knot waist waist waist waist knees hitch | 879.5778054061241,472.52149053915315 717.5095389928048,606.7064139777041 272.14398843797966,540.4118622801184 510.3451200298136,725.9110334767997
Encore 38 | The Windmill, arms arms arms | perch 2200, pull 50, arms waist arms arms arms waist | 567.4689134952108,417.9906834207611 341.5454034919991,415.9711974145667 456.3987857065956,605.3675302669541 744.631625863504,701.5294373945374 925.7827303825256,715.6634659179858
Encore 39 | The Windmill, arms arms arms | perch 2200, pull -45, arms knot waist arms arms arms | 789.3776785427301,407.74534594509225 574.6311919308334,502.3203045899508 389.05945105079593,680.0268170253014
Encore 40 | The Windmill, arms arms arms | perch 2200, pull 40, arms knees arms arms arms | 567.6704742307209,418.01061227273357 380.960837695645,473.332878027709 485.2623785587308,608.8653372754823 693.5745175633701,698.2441694441325
Encore 41 | The Boomerang, arms hitch arms | perch 2200, pull 45, arms hitch arms hitch arms arms waist | 495.8752362195144,429.0724458985986 663.4217400343758,516.6115011236946 756.2384511015796,610.3503016213014 555.7137611189538,716.8375300233473 397.05645223681967,755.3369645685514
Encore 42 | The Windmill, arms arms arms | perch 2200, pull -50, arms arms arms arms hitch hitch waist | 699.3865890799915,426.84380046402055 785.2653081921875,611.891948185114 376.90672851337854,742.0935762736792
Encore 43 | The Switchback, knees hitch knees | perch 2200, pull 60, knees waist knees knees hitch knees knot arms knees | 325.97560491323696,356.00421217968255 646.0541208104221,566.178094788472 256.7329682668072,569.7392572273851 479.2439538521254,727.8703765803303
Encore 44 | The Hummingbird, waist knot waist | perch 2200, pull -45, arms knot knees waist knot waist knees hitch knees waist hitch | 800.1604232608329,401.06561198570995 528.2133335204143,528.8675933761215 370.906650122439,528.7952108237707 631.9023071023025,622.6454757167759 860.4577064559194,653.7399960511248
Encore 45 | The Spinning Top, waist waist waist waist | perch 2200, pull -40, knees arms hitch waist waist waist waist knees knees waist | 799.5527421234833,419.01328713442354 702.9980007457873,590.9205244770579 331.33937005937184,633.8612193564686
Encore 46 | The Boomerang, arms hitch arms | perch 2200, pull 55, hitch knees waist arms arms hitch arms waist | 653.3205271446603,429.53882161693315 426.1580937771537,444.1316727444851 267.7193439666488,453.38316640434203 271.8687771504938,666.2217547015105
Encore 47 | The Funnel, arms knees waist | perch 2200, pull -45, arms waist arms knees waist waist arms | 621.4211785252941,414.69415318201754 828.792690314987,503.29851785172235 733.4617275502785,598.3732165243318 445.45209464772813,665.7170789122251 296.2806572183628,699.7442093372355
Encore 48 | The Second Thought, knees knot hitch waist | perch 2200, pull -55, knees waist arms knees knees knot hitch waist hitch waist knot | 815.9348440549313,482.86770435220626 279.0495696490095,620.3459543142702 424.01533813984133,722.6802421365517
Encore 49 | The Boomerang, arms hitch arms | perch 2200, pull -55, knot hitch arms hitch arms knot knot knot knot arms | 547.1688650602001,517.649016345148 889.9749044599105,566.03499323418 482.95187148259765,668.171034911447 667.1599731384953,736.420565891925
Encore 50 | The Spinning Top, waist waist waist waist | perch 2200, pull 60, knees waist hitch waist waist waist waist knees knees arms | 378.62425877123445,338.89433741130927 612.0239856892076,506.42644460714274 895.1629800078658,457.5551322357996 809.5372963757698,590.6170307006473 286.71399030453466,680.3192069796584
Encore 51 | The Barrel, knees knees knees | perch 2200, pull 60, waist knees knees knees knot arms hitch arms hitch | 363.991332424246,410.47450573971906 765.2106074798103,557.3584760931934 592.4454573058163,735.1557710233102
Encore 52 | The Blossom, waist knees arms | perch 2200, pull -40, knees waist knees arms knot waist knees arms | 783.0984789743588,431.96689459255595 581.9984101415283,574.76587417285 367.2063766807938,588.1938768611228 757.866536205628,730.8417564004683
Encore 53 | The Second Thought, knees knot hitch waist | perch 2200, pull 55, waist knees knot hitch waist arms waist waist waist arms | 347.354539891205,344.2062774331414 671.4586703243971,469.0226225906168 497.1662309903129,494.53427042867736 311.53478540697506,571.153634476349 621.763544951364,715.9217507893059
Encore 54 | The Barrel, knees knees knees | perch 2200, pull 65, waist waist hitch arms knees knees knees knot knees knot | 367.1784301491916,343.6466175847909 966.7241559286994,517.179579870554 289.052586334555,694.6285768426519
Encore 55 | The Funnel, arms knees waist | perch 2200, pull 40, arms knees arms knees waist knees knees | 520.3061699287805,428.7519644940522 444.79984986916236,576.5464041582934 611.3603235171656,663.7875504484089 861.448202374869,758.7068397100104
Encore 56 | The Blossom, waist knees arms | perch 2200, pull 55, arms waist waist knees arms waist arms | 564.6557008103447,419.10755159186505 325.3624312430561,397.51503349799816 483.50986392705784,556.4747455090226 734.8703013240611,620.2154390629878 946.1992704323909,623.9953418823803
Encore 57 | The Barrel, knees knees knees | perch 2200, pull -55, arms waist knot waist waist knees knees knees knees | 868.8619909440038,395.15261726819 468.37184948902785,511.2122030438587 779.0627589776354,714.8492044864242
Encore 58 | The Blossom, waist knees arms | perch 2200, pull 50, arms knot waist knot knees waist knees arms hitch hitch | 394.96113772452685,398.47240550295504 586.9600222226264,497.3913584988833 796.2844548351803,509.996872357469 380.41018367431064,623.4734506665257
Encore 59 | The Boomerang, arms hitch arms | perch 2200, pull 60, arms hitch arms hitch arms knot arms | 600.208959918357,491.89994567771777 848.0601156783878,502.5677386922357 712.7699887458114,664.3335438908906 515.9486447014634,728.8949285074026 246.34409427936896,678.7459047406785
Encore 60 | The Blossom, waist knees arms | perch 2200, pull -55, waist arms hitch waist knees arms knees waist knot | 888.4648778670589,403.8784864197334 761.2239704303822,542.5383866134046 218.08877060319526,664.5483642484949
Encore 61 | The Second Thought, knees knot hitch waist | perch 2200, pull 50, hitch knees arms knees knees knot hitch waist hitch hitch knees | 451.79813913521053,489.2831306682184 294.64993299963345,487.1930721738128 557.075680662247,688.3623591181105 903.6874571803712,628.1211186631874
Encore 62 | The Barrel, knees knees knees | perch 2200, pull 50, knees knees knees knees knees knees knot knot knees | 373.0993393908052,370.77943339053695 560.4879891676646,562.3502948024754 920.585774591736,598.3559394060588 742.9932030275297,744.4608115753972 291.27338126397075,718.1304680429205
Encore 63 | The Switchback, knees hitch knees | perch 2200, pull 65, hitch knees knees hitch knees hitch arms knot knees knees | 428.5330490332301,449.5023987766415 832.7354844301096,511.7452836571882 380.5599499306992,754.1884630325815
Encore 64 | The Windmill, arms arms arms | perch 2200, pull 45, arms arms arms arms knees | 570.837639842447,416.90181515256404 352.9253422902939,518.9278651680625 452.4343006153965,629.5856969612267 687.211856709328,727.0581543700007
Encore 65 | The Switchback, knees hitch knees | perch 2200, pull -60, arms arms knees hitch knees knot arms | 777.9742627720344,418.4845837946598 919.8027266656075,409.4216899605328 859.9243174171895,599.0834010407413 989.6824949553634,610.1130291824683 755.9651396509144,724.3067989653515
Encore 66 | The Switchback, knees hitch knees | perch 2200, pull 60, knees waist knees hitch knees knot arms arms hitch | 381.0609699658452,339.84503422662505 256.2965136610221,430.20122498079286 733.2103158109871,605.3623014555266
Encore 67 | The Blossom, waist knees arms | perch 2200, pull 65, knees arms waist knot waist knees arms knees | 276.5273471002036,376.1870940939997 401.89274284877524,527.1012750656516 965.8216804237727,469.20721002102147 774.0870555949202,672.8572613207209
Encore 68 | The Boomerang, arms hitch arms | perch 2200, pull -55, arms knees waist arms hitch arms hitch waist | 741.249729210535,422.4363909050129 884.3352527601994,417.6215866480619 747.0037281087135,569.0523081273479 517.2412545771955,693.8553138426815 771.7917729289339,757.5493066088329
Encore 69 | The Second Thought, knees knot hitch waist | perch 2200, pull 40, hitch knees knees knees knot hitch waist arms arms | 509.94191253012485,465.3472270861586 676.2817456596428,584.0456510071893 334.3872824687293,658.6225850998652
Encore 70 | The Funnel, arms knees waist | perch 2200, pull -50, knees arms knees waist arms knot knees waist | 740.6576198899659,388.85368320783647 815.0017865927421,503.3243783784462 253.62583534826825,644.7440293160577 389.84810062138695,726.0834765874376
Encore 71 | The Hummingbird, waist knot waist | perch 2200, pull -65, arms hitch waist knot waist waist hitch arms arms | 646.4943975012825,467.64867403579314 302.2675846331406,400.1119456580412 453.4472054987341,521.4913306474068 849.0564517548246,545.6790250157414 752.9139422157482,656.5258743217637
Encore 72 | The Boomerang, arms hitch arms | perch 2200, pull 45, waist arms hitch arms hitch knot knot arms hitch waist | 387.45821059777325,385.379751773373 302.71113528277556,576.2153236120225 642.7297290188354,688.3762865104004
Encore 73 | The Second Thought, knees knot hitch waist | perch 2200, pull -40, arms knot arms knees knot hitch waist waist knees hitch | 768.849616898568,419.2260725902595 385.72899451598414,591.0029403195842 538.8146853097463,677.8242571264431 408.84653502469115,728.0827241259032
Encore 74 | The Barrel, knees knees knees | perch 2200, pull -65, arms knees knees knees knees arms hitch hitch | 681.6282188015941,424.2777944992444 928.8850250901628,386.7888816506491 639.9276772123884,626.5163376752131 421.2733632985256,639.6733478470456 207.98569483323553,597.0281989639421
Encore 75 | The Second Thought, knees knot hitch waist | perch 2200, pull 50, hitch arms hitch arms arms knees knot hitch waist | 848.8589965587803,442.752164885996 632.6194106024507,736.978217602377 330.2950489166884,753.0451563514723
Encore 76 | The Blossom, waist knees arms | perch 2200, pull -45, arms hitch waist waist knees arms knees knees | 709.5710837706337,435.4387610001645 368.3228491336263,482.5294100655892 537.2397691842496,671.9254620893931 749.2047984078885,734.0428076859964
Encore 77 | The Funnel, arms knees waist | perch 2200, pull 50, waist waist knot arms knees waist arms knees knot | 381.2578692681947,336.95321468429967 700.5228715016682,442.7568458656176 822.2345937529601,558.9019037490217 467.2993337877118,683.751710049592 253.6946000198139,730.2429069849687
Encore 78 | The Second Thought, knees knot hitch waist | perch 2200, pull -45, knees knot arms knot hitch knees knot hitch waist arms | 695.1042289561043,433.8915899446581 374.7328041040838,502.3841661038781 561.9292956849556,678.6702230221573
Encore 79 | The Windmill, arms arms arms | perch 2200, pull 50, knees arms arms arms knees hitch hitch hitch | 469.79919345987184,389.30704966021113 337.7325451974149,415.99745727746705 671.0459358670975,673.0876735078252 936.539681719453,692.2483313618803
Encore 80 | The Blossom, waist knees arms | perch 2200, pull -45, waist knees waist knees arms knot waist hitch arms | 795.0478302702318,358.6639981591781 686.5780047681976,488.6058944500921 387.13659263077443,551.5821268237789 493.0333722553507,670.120806857449 713.4591286883664,696.5801151680433
Encore 81 | The Blossom, waist knees arms | perch 2200, pull -60, knees knot knot knees knot waist knees arms knot knot knot | 348.4679536356394,430.3378757231659 856.861651602188,559.874815175485 460.58613502104595,729.8888843007276
Encore 82 | The Spinning Top, waist waist waist waist | perch 2200, pull -45, arms hitch arms waist waist waist waist hitch arms | 689.3750730414614,450.79493665908535 344.67671084424677,545.5248160250851 540.9693939393335,687.0890951508916 731.370505340296,713.4085340502128
Encore 83 | The Blossom, waist knees arms | perch 2200, pull -55, arms knees hitch waist knees arms knees waist | 672.3363717260125,423.64863153550635 889.7058281480274,413.5537407248842 671.2447277198441,605.1972425897923 499.8452957385359,639.2430474883579 221.76049293693137,659.1840082931765
Encore 84 | The Switchback, knees hitch knees | perch 2200, pull -50, arms knees knees hitch knees arms knees hitch | 785.6831622292377,420.16844680337124 770.5866126888645,553.5055744770923 930.2502260306428,598.7013251473886
Encore 85 | The Switchback, knees hitch knees | perch 2200, pull 55, knees knot arms hitch knot knot knees hitch knees knees hitch | 419.1273656119563,369.9535320897543 773.5488394840834,515.8976523928347 331.44900425334583,535.1700491761328 766.7411792836658,692.7624234564497
Encore 86 | The Switchback, knees hitch knees | perch 2200, pull -65, hitch hitch knees hitch knees knees arms knees knees hitch | 573.9282602903872,447.8515116476584 413.40738214011003,433.14946446146917 293.665240063201,494.11560827870005 648.6010502062367,702.1737889838562 913.3834248373009,683.2096080115726
Encore 87 | The Second Thought, knees knot hitch waist | perch 2200, pull 60, waist waist knees hitch knees knot hitch waist knees knot arms | 343.2244940659637,337.5908511078705 757.5436120759549,566.0062712759791 336.0509310444692,683.8862677293595
Encore 88 | The Blossom, waist knees arms | perch 2200, pull -50, arms waist hitch knees waist waist knees arms waist | 718.2948956064082,424.92291303144515 664.1920594933275,562.2572810428709 335.0163651771775,566.2443419885269 456.46678753300023,750.2792643411598
Encore 89 | The Spinning Top, waist waist waist waist | perch 2200, pull -55, waist arms knees knees waist waist waist waist hitch knees | 856.7360017726456,359.6180917405138 804.7796678352538,488.34620324697846 540.6391386312895,595.5267432466503 267.9400666663468,598.1192779992211 485.70302843075757,738.9109432657918
Encore 90 | The Boomerang, arms hitch arms | perch 2200, pull 55, knees waist arms arms hitch arms knot knot | 393.0441363653125,350.1134954346287 692.2399943640878,631.6014618146013 250.6183025657378,759.6346164125281
Encore 91 | The Switchback, knees hitch knees | perch 2200, pull 55, knees knot arms knees hitch knees knot waist waist knees | 495.02207225272934,441.8742313467822 903.5613019307777,525.7955322970753 703.1102409032978,711.4034826269192 280.70177770256515,712.2612033846381
Encore 92 | The Boomerang, arms hitch arms | perch 2200, pull -60, arms knot knot arms hitch arms arms | 864.4585225497274,348.6265644724364 666.2479904328502,484.37445881244514 469.88125932541703,468.1390264509346 298.6721906709558,434.6482138717089 209.4194606116875,567.5064944596406
Encore 93 | The Funnel, arms knees waist | perch 2200, pull -40, arms arms knees waist knot arms waist hitch | 666.4377970513651,426.30025144647396 710.2971959711662,616.0615729749686 358.8099827129538,667.2371571209483
Encore 94 | The Barrel, knees knees knees | perch 2200, pull 50, arms arms hitch knees knees knees waist waist | 444.0452689969942,427.951123504243 296.29438261984416,530.3190978957628 502.06628977740803,689.0475677290054 782.4380133022529,733.6438233233711
Encore 95 | The Blossom, waist knees arms | perch 2200, pull 65, waist knees knot waist knees arms knot hitch knees knees | 339.8050925840986,303.3796151342262 518.2356045186511,440.48907776358675 840.676942849226,531.2271174585153 555.9563664615129,677.0501242183052 213.2126489734058,611.1492541353487
Encore 96 | The Windmill, arms arms arms | perch 2200, pull -40, hitch arms arms arms knot hitch arms | 695.1671554300162,525.1142063037694 860.1075548393508,651.0370931725407 453.14539827711945,721.0373490949756
Encore 97 | The Funnel, arms knees waist | perch 2200, pull 45, knees waist knot waist arms arms knees waist hitch | 399.40859348208903,388.8161602577179 636.014811600627,457.439210408159 828.0481804171475,457.49187393523164 375.66002880328324,740.2906944770594
Encore 98 | The Funnel, arms knees waist | perch 2200, pull 65, waist knees knees knot arms knees waist waist knot waist | 335.45515578599355,301.98354983296946 502.32333251572027,508.6565162865203 950.5747958073813,492.8067930715828 368.50053865097027,712.5509130947518 220.85768581830638,713.7027461835886
Encore 99 | The Funnel, arms knees waist | perch 2200, pull -45, arms knees arms knees waist knees knees | 724.3910758175859,429.1051463144486 814.127318577588,528.8466491142119 338.0029144312673,673.2579936473139
Encore 100 | The Windmill, arms arms arms | perch 2200, pull 50, arms arms arms knees arms | 512.8115814793815,425.8678008917697 318.2146940440472,462.40574827372103 505.03022919844886,668.9625485589728 698.1407442476049,716.2568197780573
