names,location,zone
Abidjan,5.3N 4.0W,Africa/Abidjan
Abuja,9.1N 7.5E,Africa/Lagos
Accra,5.5N 0.2W,Africa/Accra
Addis Ababa,9.0N 38.7E,Africa/Addis_Ababa
Adelaide,34.9S 138.6E,Australia/Adelaide
Aden,12.8N 45.2E,Asia/Aden
Algiers,36.8N 3.0E,Africa/Algiers
Almaty,43.2N 77.0E,Asia/Almaty
Amman,31.9N 35.9E,Asia/Amman
Amsterdam,52.4N 4.9E,Europe/Amsterdam
Anchorage,61.2N 149.9W,America/Anchorage
Antananarivo,18.9S 47.5E,Indian/Antananarivo
Apia,13.8S 171.7W,Pacific/Apia
Asmara,15.3N 38.9E,Africa/Asmara
Asunción/Asuncion,25.3S 57.7W,America/Asuncion
Athens,38.0N 23.7E,Europe/Athens
Auckland,36.9S 174.8E,Pacific/Auckland
Baghdad,33.4N 44.4E,Asia/Baghdad
Baku,40.4N 49.9E,Asia/Baku
Bamako,12.7N 8.0W,Africa/Bamako
Bangkok,13.8N 100.5E,Asia/Bangkok
Bangui,4.4N 18.6E,Africa/Bangui
Beijing/Peking,39.9N 116.4E,Asia/Shanghai
Beirut,33.9N 35.5E,Asia/Beirut
Belgrade,44.8N 20.5E,Europe/Belgrade
Berlin,52.5N 13.4E,Europe/Berlin
Bogotá/Bogota,4.6N 74.1W,America/Bogota
Brisbane,27.5S 153.0E,Australia/Brisbane
Brussels,50.8N 4.3E,Europe/Brussels
Bucharest,44.4N 26.1E,Europe/Bucharest
Budapest,47.5N 19.1E,Europe/Budapest
Buenos Aires,34.6S 58.5W,America/Argentina/Buenos_Aires
Bujumbura,3.4S 29.4E,Africa/Bujumbura
Cairo,30.1N 31.2E,Africa/Cairo
Cape Town,33.9S 18.4E,Africa/Johannesburg
Caracas,10.5N 66.9W,America/Caracas
Casablanca,33.6N 7.6W,Africa/Casablanca
Chengdu,30.7N 104.1E,Asia/Shanghai
Chennai/Madras,13.1N 80.3E,Asia/Kolkata
Chicago,41.9N 87.7W,America/Chicago
Colombo,6.9N 79.8E,Asia/Colombo
Conakry,9.5N 13.7W,Africa/Conakry
Copenhagen,55.7N 12.6E,Europe/Copenhagen
Dakar,14.7N 17.4W,Africa/Dakar
Damascus,33.5N 36.3E,Asia/Damascus
Dar es Salaam,6.8S 39.3E,Africa/Dar_es_Salaam
Darwin,12.5S 130.8E,Australia/Darwin
Delhi/New Delhi,28.6N 77.2E,Asia/Kolkata
Denver,39.7N 105.0W,America/Denver
Dhaka,23.7N 90.4E,Asia/Dhaka
Djibouti,11.6N 43.1E,Africa/Djibouti
Douala,4.0N 9.7E,Africa/Douala
Dubai,25.3N 55.3E,Asia/Dubai
Dublin,53.3N 6.2W,Europe/Dublin
Dushanbe,38.6N 68.8E,Asia/Dushanbe
Freetown,8.5N 13.2W,Africa/Freetown
Guangzhou,23.1N 113.3E,Asia/Shanghai
Halifax,44.6N 63.6W,America/Halifax
Hanoi,21.0N 105.8E,Asia/Ho_Chi_Minh
Harare,17.8S 31.1E,Africa/Harare
Havana,23.1N 82.4W,America/Havana
Helsinki,60.2N 25.0E,Europe/Helsinki
Ho Chi Minh City/Saigon,10.8N 106.7E,Asia/Ho_Chi_Minh
Hong Kong,22.3N 114.2E,Asia/Hong_Kong
Honiara,9.4S 160.0E,Pacific/Guadalcanal
Honolulu,21.3N 157.8W,Pacific/Honolulu
Houston,29.8N 95.4W,America/Chicago
Islamabad,33.7N 73.1E,Asia/Karachi
Istanbul,41.0N 29.0E,Europe/Istanbul
Jakarta,6.2S 106.8E,Asia/Jakarta
Jerusalem,31.8N 35.2E,Asia/Jerusalem
Johannesburg,26.2S 28.0E,Africa/Johannesburg
Juba,4.8N 31.6E,Africa/Juba
Kabul,34.5N 69.2E,Asia/Kabul
Kampala,0.3N 32.4E,Africa/Kampala
Kano,12.0N 8.5E,Africa/Lagos
Karachi,24.9N 67.0E,Asia/Karachi
Kathmandu,27.7N 85.3E,Asia/Kathmandu
Khartoum,15.6N 32.5E,Africa/Khartoum
Kigali,1.9S 30.1E,Africa/Kigali
Kinshasa,4.3S 15.3E,Africa/Kinshasa
Kolkata/Calcutta,22.5N 88.4E,Asia/Kolkata
Kuala Lumpur,3.2N 101.7E,Asia/Kuala_Lumpur
Kyiv/Kiev,50.4N 30.5E,Europe/Kyiv
La Paz,16.5S 68.2W,America/La_Paz
Lagos,6.5N 3.4E,Africa/Lagos
Lahore,31.5N 74.3E,Asia/Karachi
Lima,12.1S 77.0W,America/Lima
Lisbon,38.7N 9.1W,Europe/Lisbon
London,51.5N 0.1W,Europe/London
Los Angeles,34.0N 118.2W,America/Los_Angeles
Luanda,8.8S 13.2E,Africa/Luanda
Lubumbashi,11.7S 27.5E,Africa/Lubumbashi
Lusaka,15.4S 28.3E,Africa/Lusaka
Madrid,40.4N 3.7W,Europe/Madrid
Makassar,5.1S 119.4E,Asia/Makassar
Managua,12.2N 86.3W,America/Managua
Manaus,3.1S 60.0W,America/Manaus
Manila,14.6N 121.0E,Asia/Manila
Maputo,26.0S 32.6E,Africa/Maputo
Melbourne,37.8S 145.0E,Australia/Melbourne
Mexico City,19.4N 99.2W,America/Mexico_City
Miami,25.8N 80.2W,America/New_York
Minsk,53.9N 27.6E,Europe/Minsk
Mogadishu,2.1N 45.4E,Africa/Mogadishu
Monrovia,6.3N 10.8W,Africa/Monrovia
Montevideo,34.9S 56.2W,America/Montevideo
Montréal/Montreal,45.5N 73.6W,America/Toronto
Moscow,55.8N 37.6E,Europe/Moscow
Mumbai/Bombay,19.1N 72.9E,Asia/Kolkata
Muscat,23.6N 58.6E,Asia/Muscat
Nairobi,1.3S 36.8E,Africa/Nairobi
New York,40.7N 74.0W,America/New_York
Niamey,13.5N 2.1E,Africa/Niamey
Nouakchott,18.1N 15.9W,Africa/Nouakchott
Novosibirsk,55.0N 82.9E,Asia/Novosibirsk
Osaka,34.7N 135.5E,Asia/Tokyo
Oslo,59.9N 10.8E,Europe/Oslo
Ouagadougou,12.4N 1.5W,Africa/Ouagadougou
Paris,48.9N 2.3E,Europe/Paris
Perth,31.9S 115.8E,Australia/Perth
Phnom Penh,11.6N 104.9E,Asia/Phnom_Penh
Phoenix,33.4N 112.1W,America/Phoenix
Port Moresby,9.5S 147.2E,Pacific/Port_Moresby
Port-au-Prince,18.5N 72.3W,America/Port-au-Prince
Prague,50.1N 14.4E,Europe/Prague
Pyongyang,39.0N 125.8E,Asia/Pyongyang
Quito,0.2S 78.5W,America/Guayaquil
Recife,8.1S 34.9W,America/Recife
Reykjavík/Reykjavik,64.2N 21.9W,Atlantic/Reykjavik
Rio de Janeiro,22.9S 43.2W,America/Sao_Paulo
Riyadh,24.6N 46.7E,Asia/Riyadh
Rome,41.9N 12.5E,Europe/Rome
San Francisco,37.8N 122.4W,America/Los_Angeles
Santiago,33.5S 70.7W,America/Santiago
Santo Domingo,18.5N 69.9W,America/Santo_Domingo
São Paulo/Sao Paulo,23.5S 46.6W,America/Sao_Paulo
Seattle,47.6N 122.3W,America/Los_Angeles
Seoul,37.5N 127.0E,Asia/Seoul
Shanghai,31.2N 121.5E,Asia/Shanghai
Singapore,1.3N 103.8E,Asia/Singapore
Sofia,42.7N 23.3E,Europe/Sofia
Stockholm,59.3N 18.1E,Europe/Stockholm
Suva,18.1S 178.4E,Pacific/Fiji
Sydney,33.9S 151.2E,Australia/Sydney
Taipei,25.1N 121.5E,Asia/Taipei
Tashkent,41.3N 69.3E,Asia/Tashkent
Tbilisi,41.7N 44.8E,Asia/Tbilisi
Tehran,35.7N 51.4E,Asia/Tehran
Tokyo,35.6N 139.7E,Asia/Tokyo
Toronto,43.6N 79.4W,America/Toronto
Tripoli,32.9N 13.2E,Africa/Tripoli
Tunis,36.8N 10.2E,Africa/Tunis
Ulaanbaatar,47.9N 106.9E,Asia/Ulaanbaatar
Vancouver,49.3N 123.1W,America/Vancouver
Vienna,48.2N 16.3E,Europe/Vienna
Vientiane,18.0N 102.6E,Asia/Vientiane
Vladivostok,43.2N 131.9E,Asia/Vladivostok
Warsaw,52.2N 21.0E,Europe/Warsaw
Wellington,41.3S 174.8E,Pacific/Auckland
Windhoek,22.6S 17.1E,Africa/Windhoek
Winnipeg,49.9N 97.2W,America/Winnipeg
Yangon/Rangoon,16.8N 96.2E,Asia/Yangon
Yekaterinburg,56.9N 60.6E,Asia/Yekaterinburg
Yerevan,40.2N 44.5E,Asia/Yerevan
Zürich/Zurich,47.4N 8.5E,Europe/Zurich
