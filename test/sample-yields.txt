 capacity   target  yield/year  short  critical drought
120000000  100/100   135704225      0  from 2016-11, dry 2018-04, full 2018-07
120000000   98/100   157570710      3  from 2016-10, dry 2018-01, full 2018-07
120000000   90/100   233436412     18  from 2014-11, dry 2015-04, full 2018-07
240000000  100/100   175648400      0  from 2014-11, dry 2018-04, full 2018-09
240000000   98/100   190842814      3  from 2014-11, dry 2018-01, full 2019-07
240000000   90/100   286093783     18  from 2014-11, dry 2016-02, full 2020-07
480000000  100/100   226273127      0  from 2014-11, dry 2018-04, full 2020-09
480000000   98/100   246748580      3  from 2014-11, dry 2018-01, full 2020-09
480000000   90/100   347735370     18  from 2009-10, dry 2012-04, full 2021-09
Record 2009-01 to 2023-12, repeated. Targets count months.
