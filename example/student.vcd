$date Mon Jan 4 14:02:11 2027 $end
$timescale 1 us $end
$scope module board $end
$var wire 1 ! D13 $end
$var wire 1 " D2 $end
$var wire 1 # D8 $end
$upscope $end
$enddefinitions $end
#0
$dumpvars 1! 1" z# $end
#1500 0#
#40000 0!
#940000 1!
#1040012 0!
#1300000 0"
#1300400 1"
#1300900 0"
#1312000 1#
#1550000 1"
#1562000 0#
#1940020 1!
#2040028 0!
#2910000 0"
#2940044 1!
#3040050 0!
#3041500 1#
#3200000 1"
#3212000 0#
#3500000
