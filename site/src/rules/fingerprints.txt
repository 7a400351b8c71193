1 3a20c5 e281dc a07ccb bd24ae ca9975 a3a8a6
2 5132f5 6da05e a9447a 678337 9dd226 8a98be
3 13147a 4c72ec 04a4f8 08e091 183a2b 16ca24
4 92626e eb3f2a 56d915 a85af0 75a1f3 5de545
5 010e9a ee5d20 9ddec5 c25421 d59dfd 90c491
6 0dc44b bd38fa 9e6ecd 10f407 83aa7b 59e58b
7 7d2980 cdc8c1 a5e954 8a8105 ebdf0c 04179e
8 689975 1bb06b 26f4c9 e543d6 23ba05 e0bc0e
9 3317e1 f1e280 c91d48 b68710 ef34da df4d96
10 65c756 0820de f04132 aac5d5 548598 e002b5
11 b2522c 365281 75c633 b4143d 59bfd5 9ec5c2
12 6063bf 79d9c4 e427cc 4cb744 a3db3d b76063
13 e6b79f 1227c8 f45a0a d5e57a 07eed6 2fc5e4
14 6f412f b28ec6 5fb7eb 8d543a 335e63 3dc09f
15 1a927c 923bff 15c968 6bc7ea c51fda 508c29
16 7c6945 853048 0c22f4 9edb3e 9acc31 8b9123
17 26d9de e7afb4 418cb6 6c35e2 36fe30 a36795
18 8a9f59 bc4dde c353d4 ba0285 3a5622 bc2fbd
19 2ae51c c3946d 6a9f44 2f2836 1a5b91 d91986
20 79adec b49d0e 129057 131a70 b7431f 298c8b
21 3489e5 cae299 2a77b8 68d27c 24b04f 7bc610
22 ad5ed7 664403 74b641 38df3c 4e2a1c 49eb58
23 b5be41 acc703 f8ba2e 2760e9 84faa3 5805a9
24 73a5a6 b769a9 a1900f 8a9b2b dec1eb ddaf70
25 7c8787 200cb6 09578f eb9e3e 38d569 918647
26 cba33e b815a6 9c0a60 9ebc6a 6c0fc1 0e31ec
27 374683 e6c279 d4387a 8f6971 dbbd3d d39ce2
28 423efa 0b86e9 318b45 1136ff a54ec0 889534
29 a45d5a 45ee21 485eab 52c224 cca9f8 4df4e6
30 634cd6 4a5cb7 a3ae3a c488a3 37f177 f59edf
31 ef703d 6f498b a47f9f 7452e5 09134e 4765c5
32 c46619 0a97e4 def097 541e4d b1e772 08bd24
33 816899 696184 615196 a565b2 19cad0 ebe5f5
34 4c6370 b54e40 af4949 b5fe3b 149869 f6fd29
35 790fb5 2074f3 379359 10e0f5 09dd07 4e0fac
36 21f342 f9a500 1a24d3 6757a3 4c1001 ee8e43
37 e46977 972205 88fad1 cb18b1 af851c 1d0ce2
38 f5c2f3 c38a21 5a597d 50f509 e82f64 5525c2
39 9ffa23 deb0be d53172 8e3eca 6fdf40 c83ba1
40 22ac14 cfa0f9 aef440 4008de 520671 1d3e67
41 018ed8 740dd1 0975d2 6cea8a 5b98f4 486c77
42 38435a 17a73c ba2af4 6d69e8 a31c21 ec1345
43 14b516 30bb05 cfd7e8 b2116d ec4b50 a7f660
44 4cf6bb 3e6c99 acdfd0 ea79a9 51b8bc 3eaf84
45 e76c57 a08e13 f6ba8b 70f326 6da509 e164b5
46 fea407 a2548c 7116f9 4c12d9 f87789 461406
47 70f7fe 9a2397 a72f03 037e44 5a1c61 30948c
48 05700f 90f52e ebdbf9 8ee8e7 681653 1f1891
49 18513d 1a91c6 c713db fda17e 80facb b898c0
50 ae02f8 e6f96d 87fe46 c7657b 9a9c22 1679f2
51 613255 0eac98 f8e845 324eb8 36f4d5 4faf5e
52 836928 476ca4 97f01a b4a0ca 23d4e8 bd66d5
53 055657 afdcac 21f249 bcff91 0bcac9 6c527b
54 017463 6109b5 67492e caee90 537194 9bdf1a
55 66bc1b 02a4db 7b0ffc f9cd79 82d0d8 133e07
56 6917a7 fe19d2 4a82d2 0062ff abd51b e239f8
57 259b0b e1b5ef 014aa3 566389 207eea 57cb47
58 42ecfb 17691b 2479ab cde118 9f905b fd1e90
59 eabd02 f6e0dd 111d96 a53b5d ee7a72 0e5157
60 5af4f4 07c741 9bc5c5 df86aa 393d9e 32c49a
61 d5ae7e 7d9bfc c13028 bfe1b6 157884 23ac43
62 ec4337 64c696 5ed3c3 3ff053 36832d 6cb4ab
63 89bc79 e249eb fdaf8a 8a73c4 43d616 b4da1a
64 e8af27 0f6f69 53c8f9 a1175a 201c8f 0a0dd9
65 9bc6c8 6933aa 597b5d eb817b e0ee0a b36179
66 e65ea3 c739d6 e0d7df 498db5 a3b1b5 bad4b9
67 c3260d 3a6f77 a75eec ce3a05 f80a48 dfbf94
68 dea608 2b18ed e906a4 a6bdaf 91fffb a99791
69 919900 a93b7a 4c526b 50670d f978eb e01aa7
70 13d1ba 016b43 c9e6d2 7e48d1 09ec52 74c2fa
71 f8205a 65d18a 4f3b3a d69ff6 b534ce f9863b
72 79a86f 9b6d11 c399ae 2ca164 93594e 6f998b
73 51a037 07a606 02c03f 49fd16 9f73d4 024b54
74 5cb718 0d2dda fa0a51 69e204 b0941a 7f4409
75 aea254 e818ad 9903ee 7a2d0d 4a060a a47295
76 49504f d9e8e4 82cb0b 700d49 e149c8 df1805
77 52687d 47c8fe b05a09 09c0e3 a26b3f 198c79
78 b6d5df 2bba17 557a6c 764645 a62cef 2f63b0
79 a495dc c11ffa f8a226 33d2c5 dbc88b 85651c
80 1d3ba8 305a12 432425 dd2bf5 cf8355 80db11
81 7b9fe1 2eb21e 81ac65 53c1fd ec1bb8 fa97e3
82 bba72d d353a2 0aa6dd 1bc93f bbe7a4 046e44
83 fc9dd6 1b0f26 555aa3 310260 6e2a84 20c35e
84 63ec3c 62f8e4 e9e601 5d3397 73ecab 65fdeb
85 9ed70e 8c5e4f 8b7ca0 3216a6 bee92d e7a454
86 3314f7 e8cf0f 3d677d af5e60 702cea 6cc1db
87 5e30a4 1ae343 abfc1f 7de7bc f63a66 a6e9fe
88 a33786 f14564 49edc7 64a419 7a3691 49fd17
89 6922f4 98500e 64102d 692a63 a9037e 327b1f
90 093712 3c1bd0 cd5744 a24d13 c9a271 093382
91 93ea68 711827 311375 3b5214 92a566 b906a6
92 c82711 72fee1 4a04d2 7307ac b5f903 6b0bf3
93 f6a7df b2a909 ee1bc4 4caafd 8fda79 e81c01
94 a2aa39 66d625 a6af4a 87f518 f304a7 8e6bd7
95 25dfa4 99fdc2 a287f9 d58b27 ddb887 980b74
96 09a954 6fdfdc ba161f ccf132 634f4d ef96c9
97 557d7f fbe48e da071e 714970 2a667f de9e87
98 b553ae 769ec6 a81d68 fdc0ef d9f228 6d932c
99 964bbe 17320f 2cd304 f29e82 4a76b2 5d1028
100 2e3cec 46a6a8 629c26 5b6009 c35e41 b46b88
101 30a2cf f40d43 d789de 7f3df2 9e6b18 bb63aa
102 298de7 c92d14 4ab624 1ea50f 50d126 800ec3
103 d357d1 9ec079 1eff8c 824504 98b946 dac65c
104 74e083 214099 a9867c 58776b 3cd929 8dcbd7
105 9439c9 c63e77 cb206c b5d574 cfb475 dae13f
106 54be2b 7932ba 46df10 1978b9 835cfe ad9c5a
107 e5e3fd 97402b a25df6 e706c3 e2451e 3b5e86
108 0b937b b04d23 28dc9d 40495b 51775e 603ea2
109 0a3048 5517d8 35987d 70c9ed a99ca1 824561
110 212e4a 297a68 55862a f9b048 358559 b58b94
111 ac8a87 023bac d6591a c762bd a1a1f0 638cbc
112 1d8731 ec232a 3b1b00 c30d77 714452 ebab49
113 f43fa6 f4fc2b 734359 ec413d 6a95bd 0bc3bb
114 286009 013f35 8f2db3 03b893 0019be 7e6262
115 a322c8 9bafe2 c1b9aa 20a0e3 a1c829 8cd30b
116 a39d2c 03b411 ec6fee da5535 878751 3a6ceb
117 eaecab 3381a0 579c38 178406 2f14a7 fcab9d
118 ae578e 288335 1835d7 b07649 7505fe a3fc99
119 bb14b9 169ea4 71070e c91fe2 5aaef9 331e36
120 ffc8ec 2efb76 10eea0 1d21f6 68c542 22d978
121 e0d9de dcb314 957a2e 09d9c2 a91683 7589fc
122 1bdbd3 ab0386 77c033 ceb566 609f48 bc3a35
123 cdc44f aa779e 77ac82 5eae30 22a4f0 23ba2e
124 d4c383 c336be a1d30e 2f080a 34b91c f93f9e
125 17e4db 3b4c48 185d54 e62d3f 4c932c c5e80b
126 116350 8f1d23 9f4d99 6e941c b677e7 c58520
127 55177d c06bdb cc7ce1 8e2257 dd7de5 a1811c
128 8daf4e 7f0c53 5c6aa0 bc9703 f39b84 31421c
129 574ae1 55757e d93475 2877aa ad82ad c019af
130 b8ba45 c6b118 e32b98 4c63bc 355ef9 297b69
131 46a5ca a152d5 b0fdee 2c6bec 034150 9b0691
132 0eb233 936868 12e55f ec90fb e7ce9b 3770c1
133 4f1d47 64fc61 e555f3 3b27cf c4d934 72e3d4
134 c53ebe ca5e37 02a6cd 192a3e be4c02 214bc8
135 7dde58 9ddee4 a3ef54 3e2b60 15ca8e 1be953
136 8ed0fe 56a566 c6989f 39a5ca 2c5b83 19203e
137 6b7036 56b0e9 effbc8 34e39c 12b371 019692
138 bfacbd d141fb 967269 da1344 16ac25 18278c
139 c51442 c2b9bb 393435 33364f d2acab cb93c7
140 f07289 de5f5b 25f22e d12d7f 710e4b 4fc23c
141 2e4a59 94f718 816beb 25bd78 ea141c 92cf5a
142 1ab2ce b487cb bb4cec b18d89 967f30 d13f0f
143 722ae5 d42aeb 4d6977 eac180 245637 ec1b50
144 b8a56d e8e7dc 89777d ea16a6 efc0e1 c3232f
145 e775eb 1f2368 56aecb 93c1c2 3c7a56 c32aa2
146 25a585 95476a 94cf0e 4bd6a3 179292 bdc669
147 d6910c 81a40e 4234ba 7a4982 576f14 21148d
148 ac6fcb 65449e d2993d 3655bd 0be2ad 155e4f
149 3545b8 1423e4 c767e9 347abc 46c67b f156c4
150 f01a0d 180720 6af860 8c92d8 30cbf1 0cdfef
151 8b076c 94b9f1 803bc6 91ec35 478415 c6f5c1
152 dbe669 c7ce33 444af9 e2c42c 0b67ac b13143
153 b6cba0 c1927f bfb4b8 0f3f37 fef860 dcc930
154 35114e 32bf23 518306 e1318d 8d1a13 f9a6ee
155 ecb1fa 69cb3a 754dd0 f88fbf 651f07 12e942
156 f246e7 616111 1b5dfe 52bf0a 6ddae4 20af44
157 65156e 03b578 fdb419 fa5bb7 0f4c7a 1151d6
158 6c26a5 88dc83 db1caa 90b83f 074d58 750317
159 0928f4 b9ca04 10107c ad4d4f c51ec9 726c6c
160 0ea011 5991f7 6f20de 2cbc20 322a3c 1c5ee7
161 21da6c 49b435 e70af5 4672a0 25ecf8 acf02b
162 6e40d6 a9ae93 eaeb1f b71158 6ea249 df090b
163 ebbb1c 6f3ac3 e42b37 8cebfa fbcf5e 06aa23
164 c422bf 1a889e 4b4785 a37555 6521ea 1f59a8
165 877dc5 8038c0 747bf3 541eba a14437 39a795
166 e059b3 1a7c43 c69e1c a7d46b 79638f c8b998
167 ffed8e 0092ca ba62d8 14a074 44be5d d9e626
168 552139 18bec4 dce43d 9be4e8 73ea33 d51015
169 c3733b 6e339a 624b7b 34807f ddb253 2082b1
170 7e8c50 dc2761 affbe9 7a7477 def6b1 c6355b
171 c93890 bbf620 0d2be2 4bff23 e00b07 008e0b
172 596960 d4b030 956aef e40bb3 71c40d cea357
173 802c81 b581c7 85edf9 4c491d 193365 5b4bd9
174 27ac36 c2e84b f3e455 802410 bc6e97 2c4404
175 07b53f 017d30 9508c7 77c64b e88b3b 8dcc48
176 9479fc bef5ec 695d42 9e5e44 a161bd 213393
177 4f2a94 c67b40 34f238 47ff56 d4a357 606c05
178 543899 97732a b260f3 ebec2f fd30f1 294168
179 884fcb b7f16e 0052a7 4a6fc8 709c4c e72aed
180 a89b55 6d8dca 41008e d107dd e28f4c 459d93
181 707c43 f2e455 a369ef de09f9 7b62ca 63f6f1
182 8db8f3 bf4073 edcf81 b3940e 7fc9cf 0d748c
183 21f849 8daa37 cb1c73 36d8c0 7ebf22 3b20c3
184 07aa26 0beed6 4833f8 07944c 96c852 a6740b
185 5796ea 27599b 68d56d 63ee05 9cb212 8155aa
186 491767 842ab4 72beb2 acf878 21242b 59eec3
187 19885b 98ee87 1b6ca7 fead97 df1a82 ed3b32
188 55faa5 7f9962 fd0ed4 c70ead bf5db7 9670ab
189 4066d9 1f8855 8cd037 e1ba43 0ce4aa 5de017
190 d64ce2 5bc5f3 435a03 eb11ab d7b89e b3e28a
191 b28b0b 111652 e9ef8a 2a13fa 1d2f40 1a17fe
192 60bf3f 7f2913 70d7bc 5e06a6 cade3b 376e7c
193 1d7674 ca4e6e b3eb94 308226 2463cc 421445
194 9f2c4b 10bd81 b86fa1 6e66ff 8088fa 9bdf18
195 6beb8d 8a5601 69c761 115861 d7f5ff 1f798f
196 e18f21 b9cea9 a3f30c 994791 bf6fdf eb4abe
197 0314d1 0088f3 8a427b 22ec4b fe3134 8f9fae
198 3ca26e 28ff69 24b1b9 8bd573 9e8cb8 20f685
199 8bc9f8 208bf0 68d684 0c9a88 9ed206 b4b3c0
200 c0871b 8c8132 da7fa8 ce930d 332218 9c0e38
201 966779 9b0f80 a658a4 1a612c f4af4a 4b59de
202 c2de23 3f9a8c 6f787b 37c8c7 d638d4 6a5377
203 2fab0c 891333 77c560 59e4ba 156d7b 638461
204 581007 a3f8a2 a5c274 222a2a 944c5c f7f6e4
205 abb6e2 a8ef05 33364c 464017 8e1ad9 a0dc07
206 65a141 a0a46f 4afda7 a0e285 f02620 45c469
207 56ca60 1cc1a8 802ca1 1ac167 5b029a 551cba
208 88a3d4 7a2401 65110e 9685a9 4f04e5 13ab93
209 544af8 8a55ff 6b4ad9 53b945 23abb5 8aace3
210 1c091f ae91f8 bf060e 0f688d a8e490 f6a46a
211 bacb29 c6420e c0bab7 63f787 ef5563 8fe93d
212 a374a4 ec1201 ae4278 f63ab9 18888d a8d81e
213 80ea85 148cb8 95a572 ab1950 7c96cd 4d0497
214 abd011 a5c0f3 02aa79 78048a 1b4dba 65b275
215 4c6e48 03c00e b021e4 d87b11 fe0165 150bcc
216 a70def 0235c6 3fa524 a56e56 9675fa 30659b
217 a5e389 10fa9e 7166bf 7c4e9b 76e4ae 617629
218 eae776 850fc6 c0d394 83e82b 895352 a87146
219 06a9c2 84495d c3d7b3 29e86f 75d0d2 32dbb0
220 299f66 140ac7 4f272c a3f54f 8b8f99 4eb759
221 aca2e2 a52f88 b8a7da 33d857 229577 0d79ff
222 952384 40260d 691c8b a6ec79 ea7017 5616ef
223 172b17 9c8cf8 5ded3f 8a73fb 7c8e86 d03b2d
224 f50cd5 75f37d 850a48 80c8a4 6acbca 686522
225 0a7920 928614 6756c6 862f8a 08c346 7356d1
226 25795c db347a 345115 668a7e d5a58a 225b15
227 d489d4 fe9e9d 0df94b 709f71 89e657 73da99
228 764760 247785 4686e0 948267 e2a3e8 f2e2e9
229 4518c2 15f096 7549c7 15ce4c f587f1 9c6b36
230 18cbb1 d6ec01 092a6c d5c4c5 dd248a 19d8c6
231 cb6d97 d8f9df cedb28 7b8606 4f9329 8342bb
232 7ceacc e20cf3 b0904f 5e4062 97970a 0d38dc
233 336382 27dd2f 6764f0 82cf76 641922 814f11
234 83f577 326a0b f9c27a a3b9f8 a85b51 471f69
235 e98246 3c15ed f34c6e 59915f 6848d5 7bd28c
236 af912e da6877 49e4f9 76a479 0e7e45 1e585c
237 477da4 de103d decce6 8a43ce 3e5a4b 71ba7c
238 9446d5 693ca2 82e65d 2341cd 8a6bb1 c19f4c
239 31770e 523f16 be413a e4e014 da98b3 7d996c
240 d642eb 6a26fb 089dd7 c57c5a 17d352 bf1eff
241 fac3cb 87d304 d03e76 11ea6c 3cfdeb 132128
242 582b0a 989ca2 807dfa d45a17 ca2183 96075a
243 50a3cd 99a818 a7c0cf cd388a 8a7c7c f94e58
244 ac4556 67e8f3 15d7a4 7bf2f6 a11b98 5f9b83
245 e0c44f 173c44 223976 3f1626 5d011c 1b4acf
246 5656d8 1ea845 06081c a73e7d 3e0138 27ad4b
247 6f21f2 ff14e3 2f6ed3 c192af 1e31a8 13e7e4
248 4d8b47 fd8134 c50912 e48f47 bcf9a3 c760f2
249 39dca9 2d9fa2 12094c 6a75bd 46b332 f22ad0
250 50a7a8 532163 092fee 645184 34af84 842e1d
251 771613 7dbc12 b27659 9489c4 88b368 abe36a
252 442f87 8ee743 4f91a3 902bc3 1daa23 226637
253 89c7ed c1c9a0 53f218 0885ed 7281e7 55590f
254 ba7f3b 95ae3f f1f231 73e7d5 e822bf 5f5c6d
255 6beb76 9b7df5 480785 7ec987 c8e9b6 9780b8
256 3f633d e86de4 5afd31 2c8660 07a052 fba97a
257 67bd6d d849ed 824423 8ca935 2423fb f95821
258 4479f4 d428ce b683cf 231833 13c6de d97dad
259 7b5728 4195b5 9ceb54 b40e86 fd9d69 f87979
260 78c41a 4c374d 77c8df fa64ea 4ad535 8bed9e
261 6e41c8 c8209e 50817e 9f15a8 3b3c00 02bbd7
262 fc9451 825b63 64c63e 0a5b7c 80e5aa 6e2b25
263 15b52d 7916ff 1e9b3b 8ecb6b 4ff392 d1a7e2
264 56ede5 c58cd8 70dbaa baa4f5 f0bfe4 2f365f
265 70e60c cc986a 03512b 1bce84 cb88d7 77c2fe
266 68bf8c ca0ce6 9d59a6 792cb9 c2832b fe7355
267 7b6b7b a2ca4b 96b345 1f2f2c 5c695e 7276c3
268 3f4468 a5a247 9693df 986a2a caa6b5 9cfa63
269 8cb4f5 0c8b53 e18651 262913 67af99 e6182f
270 4e29d1 ac7ad2 64f4c7 1c366b e09662 741e16
271 8e5b23 ff4d49 c7c052 b6965e 6597dd b22cfd
272 487dcb 33a6aa 1a533f 946e98 56d6a1 38bb36
273 92f207 1469b7 4a270a 2a19e3 075bc0 460bc0
274 6a629b 03bc04 582f0c 2e276b 863ce4 ad1451
275 ec44f1 b0a9a6 755e18 a8d7e7 bfa5df d235a7
276 c95590 189b75 a47281 2308a9 0d5fae 7f3405
277 845918 215007 33477b 2abacd 9a262b 2e5f1c
278 40988f d8cf81 ee9dbd 7f0170 a0259c b4d478
279 58877f de6a4e e74c10 57c0ff e56033 878f4d
280 867c86 aa94ce 1d09b3 6431e5 460e7c 837a52
281 92d19b c4c339 218111 f204ef a30928 8fa24a
282 1c0167 b120c5 17bb87 e526b3 798dfc fa3810
283 c150f8 a3ac5c 5283f0 730b10 a63391 1fc318
284 0274ca b0f268 d11a29 adf3f4 c67e1e 4c0dca
285 7ccff7 dd4516 c0edf4 1e2a14 c20497 5ae368
286 747eeb f2718a 0c86e6 6e8065 0e39e5 d9c487
287 0e70bf cee837 24d628 4a6112 e45b6f f04d63
288 54dac7 e1bab2 d71a88 26a8ba 2c0429 91be56
289 c82bcb b940de 3fc58a 7f9c40 08dc52 6d2f56
290 7e1351 9cac7f aa8669 d14e9b 98ff3d 011604
291 5187ce 2b1cd7 3dc05c 699203 8f62c2 d577eb
292 c22052 037cce c79b44 fbc974 9aacef 9cff2d
293 359e05 1f1ba5 130f86 67a8bd 98f9ce 120e2e
294 172859 c8a45c df8dfd 75dd1c 8be266 5f6fe3
295 77dd04 27cd0a 695a9a f5d341 3b8156 024e0a
296 4b3401 632ca3 3c3ab6 5d5a46 f217d5 4820eb
297 f5ed9b 3795cd ff46cd 237f9a 67e00a bb8d84
298 71e4c8 667b83 6993ea 278a00 91d39d a85c45
299 9cde26 fea22f f4ce13 ce6b8a fe82c8 d5a58c
300 351d89 79744a 8c1877 8633a7 ab1fe2 40371c
301 920832 8ff7b4 7e740b ff8452 c95839 7d6954
302 af99d8 d8c850 e3ace1 ead8aa 497cc7 62e884
303 35eb76 d6eb61 ea24d9 f79b55 1d33ce 5fddf3
304 5d9e43 b3117f a2aca4 4708c0 f7e45d c0b64a
305 ccd661 1463e6 fe8155 76fbe1 21b29c 14eaae
306 ec1b66 ef9dc5 08a5c2 78d8bc 81e6fc 1db335
307 f32f68 dc582f 685967 d4e0d6 7a34b7 461dd4
308 068c53 0063b9 6c428f d7a3bd ce87ec 0c9e9b
309 e33eba 6ea006 a5968a 1bfd7f 9e82ee c01240
310 23f4a7 38be8a b46d78 54d5e1 05ecb6 b153c8
311 9605f0 475e29 62c6d6 d8dd2b de6178 c50165
312 774a03 64c295 fd6159 05f9f0 7a1a10 852fd6
313 730ccb 1f58a5 a1ab0f 726a14 a4a5a7 f475d7
314 5c3e75 318f5a df80fa 656fa8 11f74e 8706fe
315 85b037 31747a 4f782c e36cb3 a74ef3 8010d6
316 466c4e 6f60d1 e6a0fd 377480 ed414d 2c5184
317 e70035 e9df56 f6524a b20558 bdf64e a96a4f
318 dd0ecf 71b9c7 41a0ba a66e29 23bb92 e78c6d
319 9b40ce 4c73c5 df46ef 471557 905db8 370bcb
320 5b8c06 617620 bf2052 bf679e e0c9e4 09462f
321 dc978e f13646 ce4b90 dc5053 6367f9 dae147
322 5771e6 cb1652 aa1728 6db82b 312795 6d9aef
323 4dd7d6 0e0eb0 a514e3 6d5da7 c9b400 bbd150
324 f2471b 232b80 6e0ae3 39950b 819509 c9ec2c
325 85a13c 94cc6b 55ab51 43060c 0c54b2 752145
326 6bb4b2 10c436 06e4ef 0c89d5 b5f77d a2172d
327 219aff c4aead 8d84d1 dde884 565f10 c98a0e
328 e82803 636ebe aa691b 771865 07db7f 07ecba
329 650566 9c1da1 a93601 6d438f fda2b8 6235c6
330 1d3715 dd5f0b 86ab79 f90a7a 9dd5cc 70d3a7
331 1ecf9c f7d30d 8dc1f4 d66039 00c965 b90510
332 3fe0ab a1653e 940749 ae1f64 8c2ddd c50be1
333 798dba 5fb9d0 7e23d0 a63cf3 57a038 c05d37
334 3a01f5 448519 319a50 101db6 e2fead 610ec6
335 d970df 0c0b21 3d0bc4 fe789c 9d4410 cc0de9
336 e4153d 1aff22 fe04f7 879b09 72add2 a5c720
337 c63c19 52ce99 21a161 79b908 5d5174 69fbcd
338 4eb493 f3e2db 58f7f5 15dd5e 9ab271 132a46
339 839f12 ac92e0 d3316c eb785f 833919 91efbe
340 2db3d1 d0ca89 5f95f3 ddc834 3f1084 62a5a7
341 684efe 4fa2fa 6ead01 e21056 d69a54 5c208a
342 522521 e6dd93 a3a6b3 6be067 88f11f 26a81c
343 ecae28 4d86fb 5a0813 f6254f 9878d8 76ed9b
344 c5b109 f69d97 587cfd 5f01ff 023284 969dfb
345 e62c0c be59af de839d e95fb7 2d75c0 60ae85
346 daddd5 b6973f 2d044c fbb7d1 9ad125 da32d9
347 94c9aa 556788 d0cbe9 17f6b3 67250a cadf8e
348 a3a38d e81b29 780c6c 49919f 0e778c 204f68
349 b69b03 240410 4827e5 2ae738 d9a2db ed6767
350 cb174b c145c8 40d11a 111ef6 d5ef1c c45cc1
351 48e460 a0ad14 415fcd 35edac 771ef5 a7db60
352 62bb3d a85204 9892c3 95abce 2f8759 bc9d4b
353 4ea506 95e736 ea7765 9f43e9 b71a4e 831beb
354 b06197 487f53 e0eda2 ca7bca 3dafa9 0df0ce
355 261822 53653a b01f37 e13155 ffb335 125b4a
356 a7cda5 2a71f1 087e45 eb1217 6f792c 0ef212
357 fb528e 970c2b 63740f 52586e 56f7e4 8d13ef
358 dc7636 11ef81 909c82 2c8ef8 3a08fb d509d6
359 8b1bee 539c0b d18d6b 281625 fb7761 7b50d7
360 13a757 187cb3 7ea95d 70627e 886c11 c0789a
361 36e532 02a4f5 4f5435 d3658b f248e5 f5abd4
362 0dfc19 ac22fc 1aabd1 9566bb 2b0a11 40a33e
363 a40cf4 c7dbfb eb171b ef0ada 54a315 651086
364 9cbfd3 ad79ba 783e39 e6b0fe a5ab1a 190a0b
365 271c62 cf7559 47c493 06830e 3b7549 c50a93
