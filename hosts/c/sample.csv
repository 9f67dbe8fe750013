year,month,inflow
2009,1,4340000
2009,2,3005000
2009,3,4740000
2009,4,10343000
2009,5,29372000
2009,6,77252000
2009,7,120897000
2009,8,100644000
2009,9,56629000
2009,10,21524000
2009,11,12729000
2009,12,6662000
2010,1,2676000
2010,2,1927000
2010,3,2743000
2010,4,9709000
2010,5,27947000
2010,6,59972000
2010,7,73614000
2010,8,47416000
2010,9,28957000
2010,10,17015000
2010,11,8927000
2010,12,5651000
2011,1,3332000
2011,2,1666000
2011,3,2948000
2011,4,7600000
2011,5,21062000
2011,6,38169000
2011,7,55260000
2011,8,38938000
2011,9,34084000
2011,10,16558000
2011,11,7166000
2011,12,3780000
2012,1,6263000
2012,2,4041000
2012,3,6194000
2012,4,15262000
2012,5,39163000
2012,6,80864000
2012,7,109143000
2012,8,87862000
2012,9,43194000
2012,10,23466000
2012,11,15031000
2012,12,6018000
2013,1,4948000
2013,2,5103000
2013,3,5697000
2013,4,16276000
2013,5,47309000
2013,6,95827000
2013,7,159825000
2013,8,94952000
2013,9,61209000
2013,10,27242000
2013,11,17061000
2013,12,8526000
2014,1,5196000
2014,2,4718000
2014,3,5097000
2014,4,14409000
2014,5,50490000
2014,6,72844000
2014,7,87450000
2014,8,84714000
2014,9,63424000
2014,10,29616000
2014,11,12161000
2014,12,7690000
2015,1,1677000
2015,2,1469000
2015,3,1542000
2015,4,5493000
2015,5,17969000
2015,6,39889000
2015,7,44697000
2015,8,43047000
2015,9,15181000
2015,10,8944000
2015,11,6165000
2015,12,3412000
2016,1,2292000
2016,2,2198000
2016,3,2544000
2016,4,6953000
2016,5,16140000
2016,6,32982000
2016,7,46659000
2016,8,34365000
2016,9,22579000
2016,10,14770000
2016,11,5493000
2016,12,2716000
2017,1,926000
2017,2,751000
2017,3,1370000
2017,4,2794000
2017,5,8056000
2017,6,15571000
2017,7,29780000
2017,8,20201000
2017,9,10247000
2017,10,4678000
2017,11,2332000
2017,12,1501000
2018,1,4571000
2018,2,2598000
2018,3,3235000
2018,4,10451000
2018,5,27547000
2018,6,85231000
2018,7,68135000
2018,8,74574000
2018,9,47749000
2018,10,20047000
2018,11,13060000
2018,12,6229000
2019,1,3309000
2019,2,2722000
2019,3,2920000
2019,4,9125000
2019,5,24917000
2019,6,73769000
2019,7,88579000
2019,8,66452000
2019,9,29101000
2019,10,16666000
2019,11,8276000
2019,12,4867000
2020,1,4848000
2020,2,4976000
2020,3,4596000
2020,4,10858000
2020,5,50988000
2020,6,93973000
2020,7,139471000
2020,8,93245000
2020,9,67226000
2020,10,30155000
2020,11,16036000
2020,12,9427000
2021,1,6182000
2021,2,3703000
2021,3,5303000
2021,4,18396000
2021,5,55794000
2021,6,122138000
2021,7,113868000
2021,8,117012000
2021,9,71284000
2021,10,33208000
2021,11,17939000
2021,12,9430000
2022,1,3447000
2022,2,2623000
2022,3,2829000
2022,4,9691000
2022,5,29475000
2022,6,40933000
2022,7,79074000
2022,8,68929000
2022,9,34693000
2022,10,12356000
2022,11,9595000
2022,12,3906000
2023,1,8393000
2023,2,5526000
2023,3,5305000
2023,4,14171000
2023,5,54447000
2023,6,114323000
2023,7,152761000
2023,8,144435000
2023,9,58430000
2023,10,25555000
2023,11,20590000
2023,12,7716000
