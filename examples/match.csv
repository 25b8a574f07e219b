name,ticket price,sang along
Tam Dunn,£122,no
Amir Noon,£24,no
Bert Chen,£124,no
Hana Sato,£54,
Cleo Vega,£50,yes
Wilf Tuck,£155,no
Eli Webb,£75,no
Reg Evans,£76,
Bo Iqbal,£93,no
Jin Sato,£92,no
Len Yates,£19,yes
Hugo Underhill,£59,no
Reg Lamb,£38,yes
Eli Vega,£185,no
Vic Patel,£58,no
Wen Underhill,£49,yes
Uma Underhill,£175,no
Femi Iqbal,£44,no
Jo Underhill,£170,no
Alf Gill,£24,yes
Alf Khan,£68,yes
Edie Tuck,£36,yes
Femi Gill,£160,no
Dot Fudge,£48,yes
Ivy Mensah,£150,no
Raj Chen,£5,yes
Kofi Bloom,£11,yes
Mabel Fudge,£115,no
Mo Sato,£140,no
Flo Okafor,£61,no
Ida Quill,£30,yes
Ivy Chen,£126,no
Otto Crumb,£51,no
Gus Sprout,£128,no
Tess Rossi,£26,yes
Priya Iqbal,£50,no
Priya Fudge,£22,yes
Wilf Mensah,£23,yes
Jin Dunn,£335,no
Flo Hobbs,£104,yes
Anya Fudge,£20,no
Alf Chen,£90,no
Bert Hobbs,£96,yes
Amir Dunn,£175,no
Tess Patel,£56,yes
Bo Dunn,£19,yes
Dai Lamb,£12,yes
Uma Noon,£290,no
Ada Bloom,£111,no
Kit Patel,£94,yes
Imran Chen,£5,no
Bea Vega,£22,yes
Bo Rossi,£29,yes
Otto Lamb,£16,yes
Wilf Abara,£44,yes
Jo Crumb,£7,yes
Wen Sato,£5,yes
Chidi Patel,£87,no
Vic Rossi,£12,yes
Zara Quill,£10,yes
Anya Jolly,£30,yes
Femi Pickles,£9,yes
Hugo Okafor,£129,no
Bea Jolly,£30,yes
Peg Abara,£84,no
Hana Bunce,£160,no
Mabel Chen,£8,no
Carys Iqbal,£85,no
Imran Lamb,£32,yes
Chidi Khan,£17,yes
Mabel Yates,£270,no
Carys Okafor,£40,yes
Olu Hobbs,£11,no
Zara Khan,£145,no
Jin Quill,£14,yes
Amir Gill,£5,yes
Dai Iqbal,£310,no
Chidi Mensah,£74,no
Bert Lamb,£22,yes
Otto Bloom,,
Mabel Pickles,£37,yes
Tess Pickles,£7,yes
Nell Sato,£72,no
Priya Crumb,£14,yes
Peg Lamb,£6,yes
Alf Dunn,£30,yes
Bo Underhill,£355,no
Otto Webb,£170,no
Jin Evans,£70,yes
Bo Chen,£15,yes
Peg Iqbal,£104,no
Nell Tuck,£42,yes
Nell Pickles,£75,no
Flo Pickles,£8,yes
Mabel Jolly,£43,yes
Vic Webb,£33,yes
Ivy Khan,£36,yes
Olu Evans,£170,
Flo Noon,£70,no
Mo Okafor,£10,yes
Peg Sprout,£380,no
Kit Dunn,£27,yes
Jo Bloom,£129,no
Lena Yates,£54,yes
Bert Rossi,£42,yes
Bea Hobbs,£195,no
Hugo Hobbs,£9,yes
Olu Webb,£28,yes
Reg Mensah,£128,no
Rosa Bloom,£36,yes
Len Rossi,£19,yes
Edie Underhill,£30,yes
Ada Hobbs,£150,no
Cleo Lamb,£20,yes
Suki Mensah,£44,yes
Bert Abara,£35,no
Wilf Sato,£17,yes
Alf Noon,£23,yes
Bert Fudge,£18,no
Ada Quill,£58,yes
Bo Evans,£145,no
Alf Bloom,£19,yes
Vic Abara,£66,no
Nell Quill,£99,no
Anya Bloom,£295,no
Uma Patel,£37,no
Imran Evans,£6,yes
Wen Abara,£225,no
Anya Tuck,£104,no
Ivy Fudge,£118,no
Carys Vega,£122,no
Reg Khan,£390,no
Ada Tuck,£12,
Hana Quill,£185,no
Otto Khan,£140,no
Tam Vega,£19,yes
Reg Vega,£11,yes
Anya Bunce,£61,yes
Wilf Noon,£56,yes
Ida Rossi,£95,no
Cleo Tuck,£87,no
Vic Crumb,£42,no
Tam Tuck,£29,yes
Priya Noon,£13,yes
Femi Mensah,£95,no
Ada Vega,£18,no
Bert Bloom,£30,yes
Uma Crumb,£25,yes
Len Khan,£103,no
Reg Yates,£160,no
Carys Hobbs,£64,no
Raj Gill,£7,yes
Priya Patel,£84,yes
Hugo Sprout,£37,yes
Bea Iqbal,£84,no
Rosa Crumb,£26,yes
Femi Sprout,£11,yes
Wilf Webb,£65,no
Amir Yates,£6,yes
Dai Chen,£28,
Kit Crumb,£17,yes
Mabel Underhill,£73,no
Wilf Iqbal,£9,yes
Flo Fudge,£56,yes
Uma Sato,£23,no
Ivy Pickles,£57,no
Priya Bloom,£34,yes
Wen Quill,£19,yes
Wen Bloom,£33,no
Amir Crumb,£125,no
Bea Patel,£195,no
Amir Patel,£190,no
Wilf Bloom,£380,no
Gus Tuck,£13,yes
Lena Lamb,£28,yes
Peg Patel,£19,yes
Olu Rossi,£76,no
Vic Vega,£370,no
Nell Khan,£17,yes
Priya Vega,£36,yes
Gus Quill,£47,no
Mo Gill,£119,no
Jin Rossi,£47,yes
Bert Underhill,£17,no
Hugo Evans,£45,yes
Tess Lamb,£16,yes
Lena Crumb,£23,yes
Bo Jolly,£14,yes
Reg Webb,£15,yes
Jo Vega,£10,yes
Bert Gill,£21,yes
Edie Iqbal,£6,yes
Yusuf Sprout,£33,yes
Dot Okafor,£44,yes
Rosa Abara,£5,yes
Femi Vega,£31,yes
Uma Hobbs,£70,no
Edie Yates,£83,no
Olu Pickles,£345,no
Reg Crumb,,yes
Hugo Quill,£12,yes
Uma Yates,£54,yes
Lena Vega,£20,
Wilf Jolly,£295,no
Mabel Tuck,£66,no
Sid Webb,£21,yes
Bert Jolly,£32,yes
Cleo Webb,£7,yes
Bert Quill,£19,yes
Kit Yates,£19,yes
Hugo Pickles,£37,no
Imran Patel,£29,yes
Tess Webb,,no
Sid Okafor,£16,yes
Jo Hobbs,£22,no
Raj Iqbal,£13,yes
Kit Bloom,£58,no
Carys Underhill,£119,no
Wen Mensah,£53,no
Rosa Pickles,£200,no
Flo Jolly,£66,
Vic Mensah,£18,yes
Jin Abara,£12,yes
Tam Jolly,£95,yes
Rosa Tuck,£29,no
Hana Pickles,£10,yes
Eli Sato,£80,
Jo Khan,£5,yes
Sid Jolly,£295,no
Peg Rossi,£23,yes
Hana Khan,£37,no
Nell Fudge,£5,yes
Len Dunn,£53,no
Carys Yates,£39,yes
Flo Mensah,£32,yes
Mo Bloom,£103,no
Nia Mensah,£9,yes
Hugo Abara,£86,no
Dai Fudge,£26,yes
Yusuf Vega,£140,yes
Vic Khan,£5,yes
Kit Hobbs,£91,no
Amir Khan,£23,yes
Raj Noon,£150,no
Ada Sprout,£84,no
Ada Abara,£70,yes
Cleo Patel,£29,yes
Otto Chen,£265,no
Alf Evans,£112,yes
Tess Abara,£50,yes
Dai Quill,£61,no
Gus Bloom,£8,yes
Tess Dunn,£64,no
Suki Vega,£82,yes
Amir Tuck,£38,yes
Bo Bunce,£130,no
Imran Hobbs,£140,no
Nell Mensah,£19,yes
Bo Okafor,£57,no
Bert Iqbal,£57,yes
Olu Gill,£61,yes
Cleo Okafor,£75,no
Bea Underhill,£114,no
Mabel Evans,£57,yes
Suki Gill,£135,no
Olu Okafor,£30,yes
Cleo Evans,£35,yes
Yusuf Tuck,£245,no
Reg Patel,£14,yes
Kofi Rossi,£19,yes
Kofi Pickles,£7,yes
Wen Okafor,£220,no
Cleo Gill,£51,yes
Otto Tuck,£16,yes
Anya Lamb,£41,no
Zara Fudge,£13,yes
Bert Khan,£57,yes
Chidi Fudge,£13,yes
Eli Iqbal,£49,no
Yusuf Noon,£225,
Edie Jolly,£11,yes
Mo Yates,£88,no
Bo Patel,£300,no
Vic Pickles,£46,no
Cleo Yates,£21,yes
Dot Mensah,£225,no
Raj Khan,£10,yes
Uma Evans,£160,no
Nell Bunce,£30,no
Bea Quill,£6,
Priya Gill,£43,no
Flo Patel,£105,no
Alf Patel,£14,yes
Eli Patel,£355,
Jin Sprout,£23,
Eli Underhill,,yes
Bert Mensah,£21,yes
Alf Bunce,£200,no
Yusuf Bunce,£74,no
Eli Quill,£66,no
Lady Winifred Plumb,£300,yes
Zara Bloom,£26,yes
Mabel Bloom,£74,no
Eli Mensah,£400,no
