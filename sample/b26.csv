khz,start,end,days,season,station,program,language,site,location,beam
5875,2330,0030,Fri,B26,Radio Meridian,Letterbox,English,Woofferton,52.3N 2.7W,282
7325,2330,0030,Fri,B26,Radio Meridian,Letterbox,English,Ascension,7.9S 14.4W,245
9410,2330,0030,Fri,B26,Radio Meridian,Letterbox,English,Kranji,1.4N 103.7E,13
9410,1930,2000,Sun,B26,Radio Meridian,Letterbox,English,Ascension,7.9S 14.4W,65
9410,1800,2000,Mon-Sat,B26,Radio Meridian,Africa Tonight,English,Ascension,7.9S 14.4W,65
11810,1800,2000,Mon-Sat,B26,Radio Meridian,Africa Tonight,English,Woofferton,52.3N 2.7W,170
7445,1800,1900,Mon-Sat,B26,Radio Meridian,Africa Tonight,English,Talata,18.8S 47.6E,315
6195,2100,2300,Mon-Sat,B26,Radio Meridian,Africa Tonight,English,Ascension,7.9S 14.4W,27
9440,1930,2000,daily,B26,Radio Meridian,Labarai,Hausa,Ascension,7.9S 14.4W,55
11890,1930,2000,daily,B26,Radio Meridian,Labarai,Hausa,Woofferton,52.3N 2.7W,165
5975,0530,0600,daily,B26,Radio Meridian,Labarai,Hausa,Woofferton,52.3N 2.7W,165
9425,1800,1830,Mon-Fri,B26,Radio Meridian,Le Journal,French,Ascension,7.9S 14.4W,65
11785,1800,1830,Mon-Fri,B26,Radio Meridian,Le Journal,French,Woofferton,52.3N 2.7W,180
9400,1700,1830,daily,B26,Radio Meridian,Akhbar,Arabic,Woofferton,52.3N 2.7W,114
6195,2200,0100,daily,B26,Radio Meridian,Asia Morning,English,Kranji,1.4N 103.7E,ND
9740,2200,0100,daily,B26,Radio Meridian,Asia Morning,English,Kranji,1.4N 103.7E,135
11955,2300,0100,daily,B26,Radio Meridian,Asia Morning,English,Kranji,1.4N 103.7E,13
9510,1400,1430,daily,B26,Radio Meridian,Samachar,Hindi,Kranji,1.4N 103.7E,315
7565,1400,1430,daily,B26,Radio Meridian,Samachar,Hindi,Al Seela,21.9N 59.6E,63
9505,1430,1530,daily,B26,Radio Meridian,Khabarnama,Urdu,Al Seela,21.9N 59.6E,50
5875,0000,0100,Mon-Fri,B26,Radio Meridian,Panorama,Spanish,Ascension,7.9S 14.4W,245
9915,0000,0100,Mon-Fri,B26,Radio Meridian,Panorama,Spanish,Woofferton,52.3N 2.7W,250
9420,1500,2200,daily,B26,Voice of the Aegean,Evening Service,Greek,Avlis,38.4N 23.6E,323
9935,1500,2200,daily,B26,Voice of the Aegean,Evening Service,Greek,Avlis,38.4N 23.6E,285
9420,2300,0400,daily,B26,Voice of the Aegean,Night Ferry,Greek,Avlis,38.4N 23.6E,285
9405,1900,2000,daily,B26,Radio Carpathia,Newsreel,English,Tiganesti,44.7N 26.1E,307
7375,1900,2000,daily,B26,Radio Carpathia,Newsreel,English,Galbeni,46.7N 26.8E,300
9415,2000,2100,daily,B26,Radio Carpathia,Actualités,French,Galbeni,46.7N 26.8E,245
9525,0000,0100,daily,B26,Radio Carpathia,Noticias,Spanish,Tiganesti,44.7N 26.1E,247
5980,1600,1700,daily,B26,Radio Carpathia,Novosti,Russian,Galbeni,46.7N 26.8E,37
5990,1600,1630,daily,B26,Radio Carpathia,Novyny,Ukrainian,Saftica,44.6N 26.1E,30
9395,0000,2400,daily,B26,Gulf Coast Radio,Oldies Hour,English,Okeechobee,27.5N 80.9W,355
5850,2300,0500,daily,B26,Gulf Coast Radio,Night Owls,English,Okeechobee,27.5N 80.9W,315
5885,2300,0100,Sat Sun,B26,Gulf Coast Radio,Mundo DX,Spanish/English,Okeechobee,27.5N 80.9W,160
9955,2200,0200,daily,B26,Gulf Coast Radio,Buenas Noches,Spanish,Okeechobee,27.5N 80.9W,160
9415,1700,1900,daily,B26,Sauti ya Pwani,Habari,Swahili,Dole,6.1S 39.3E,ND
6015,0300,0600,daily,B26,Sauti ya Pwani,Habari,Swahili,Dole,6.1S 39.3E,ND
11735,1500,2100,daily,B26,Sauti ya Pwani,Habari,Swahili,Dole,6.1S 39.3E,ND
9700,1300,1700,daily,B26,Southern Cross Radio,Pacific Nights,English,Rangitaiki,38.8S 176.4E,35
11725,1900,2100,Sun-Thu,B26,Southern Cross Radio,Pacific Morning,English,Rangitaiki,38.8S 176.4E,0
15720,2100,0500,daily,B26,Southern Cross Radio,Pacific Day,English,Rangitaiki,38.8S 176.4E,35
9410,1000,1400,daily,B26,Formosa Calling,Xinwen,Mandarin,Tamsui,25.2N 121.4E,325
9735,1200,1300,daily,B26,Formosa Calling,Sanman,Cantonese,Paochung,23.7N 120.3E,267
9740,1100,1200,daily,B26,Formosa Calling,Taiwan Dayori,Japanese,Paochung,23.7N 120.3E,45
11780,0900,0300,daily,B26,Rádio Planalto,Boa Viagem,Portuguese,Brasília,15.6S 48.1W,312
6180,0900,0300,daily,B26,Rádio Planalto,Boa Viagem,Portuguese,Brasília,15.6S 48.1W,344
9530,2200,0200,daily,B26,Rádio Planalto,Noite Brasileira,Portuguese,Brasília,15.6S 48.1W,ND
7335,2130,2200,daily,2026-12-24..2026-12-26,Radio Meridian,Greetings to Ships,English,Woofferton,52.3N 2.7W,182
