shift 2027-03-01T14:00:00.000+08:00 2027-03-01T22:00:00.000+08:00 finished
no_bottleneck 2027-03-01T14:00:00.000+08:00 2027-03-01T17:00:00.000+08:00
bottleneck 2027-03-01T17:00:00.000+08:00 2027-03-01T17:00:45.000+08:00 furnace idle_caused=0.000
no_bottleneck 2027-03-01T17:00:45.000+08:00 2027-03-01T17:01:10.000+08:00
bottleneck 2027-03-01T17:01:10.000+08:00 2027-03-01T17:01:15.000+08:00 etch idle_caused=10.000
no_bottleneck 2027-03-01T17:01:15.000+08:00 2027-03-01T21:59:40.000+08:00
bottleneck 2027-03-01T21:59:40.000+08:00 2027-03-01T22:00:00.000+08:00 furnace idle_caused=0.000
gridlock 2027-03-01T17:01:00.000+08:00 2027-03-01T17:01:10.000+08:00 robot etch
station stocker busy=0.000 broken=0.000 starved=0.000 blocked=35.000 unknown=28765.000 as_bottleneck=0.000 idle_caused=0.000
station robot busy=15.000 broken=0.000 starved=0.000 blocked=35.000 unknown=28750.000 as_bottleneck=0.000 idle_caused=35.000
station etch busy=5.000 broken=20.000 starved=15.000 blocked=10.000 unknown=28750.000 as_bottleneck=5.000 idle_caused=70.000
station wash busy=20.000 broken=0.000 starved=30.000 blocked=0.000 unknown=28750.000 as_bottleneck=0.000 idle_caused=0.000
station furnace busy=65.000 broken=0.000 starved=15.000 blocked=0.000 unknown=28720.000 as_bottleneck=65.000 idle_caused=0.000
other_idle gridlock=20.000 unknown=0.000 outside=15.000 circle=0.000
shift 2027-03-01T14:00:00.000+08:00 2027-03-01T22:00:00.000+08:00 finished
no_bottleneck 2027-03-01T14:00:00.000+08:00 2027-03-01T17:00:30.000+08:00
bottleneck 2027-03-01T17:00:30.000+08:00 2027-03-01T17:00:45.000+08:00 robot idle_caused=35.000
no_bottleneck 2027-03-01T17:00:45.000+08:00 2027-03-01T22:00:00.000+08:00
gridlock 2027-03-01T17:01:00.000+08:00 2027-03-01T17:01:10.000+08:00 robot etch
station robot busy=15.000 broken=0.000 starved=0.000 blocked=35.000 unknown=28750.000 as_bottleneck=15.000 idle_caused=35.000
held_up_by etch idle=25.000
other_idle gridlock=10.000 unknown=0.000 outside=0.000 circle=0.000
shift 2027-03-01T14:00:00.000+08:00 2027-03-01T22:00:00.000+08:00 finished
no_bottleneck 2027-03-01T14:00:00.000+08:00 2027-03-01T17:00:10.000+08:00
bottleneck 2027-03-01T17:00:10.000+08:00 2027-03-01T17:00:30.000+08:00 etch idle_caused=60.000
no_bottleneck 2027-03-01T17:00:30.000+08:00 2027-03-01T17:00:35.000+08:00
bottleneck 2027-03-01T17:00:35.000+08:00 2027-03-01T17:00:45.000+08:00 wash idle_caused=0.000
no_bottleneck 2027-03-01T17:00:45.000+08:00 2027-03-01T17:01:10.000+08:00
bottleneck 2027-03-01T17:01:10.000+08:00 2027-03-01T17:01:15.000+08:00 etch idle_caused=10.000
no_bottleneck 2027-03-01T17:01:15.000+08:00 2027-03-01T21:59:50.000+08:00
bottleneck 2027-03-01T21:59:50.000+08:00 2027-03-01T22:00:00.000+08:00 wash idle_caused=0.000
gridlock 2027-03-01T17:01:00.000+08:00 2027-03-01T17:01:10.000+08:00 robot etch
station etch busy=5.000 broken=20.000 starved=15.000 blocked=10.000 unknown=28750.000 as_bottleneck=25.000 idle_caused=70.000
station wash busy=20.000 broken=0.000 starved=30.000 blocked=0.000 unknown=28750.000 as_bottleneck=20.000 idle_caused=0.000
held_up_by etch idle=25.000
held_up_by robot idle=20.000
other_idle gridlock=10.000 unknown=0.000 outside=0.000 circle=0.000
shift 2027-03-01T14:00:00.000+08:00 2027-03-01T22:00:00.000+08:00 finished
no_bottleneck 2027-03-01T14:00:00.000+08:00 2027-03-01T17:00:00.000+08:00
bottleneck 2027-03-01T17:00:00.000+08:00 2027-03-01T17:00:45.000+08:00 furnace idle_caused=0.000
no_bottleneck 2027-03-01T17:00:45.000+08:00 2027-03-01T21:59:40.000+08:00
bottleneck 2027-03-01T21:59:40.000+08:00 2027-03-01T22:00:00.000+08:00 furnace idle_caused=0.000
station furnace busy=65.000 broken=0.000 starved=15.000 blocked=0.000 unknown=28720.000 as_bottleneck=65.000 idle_caused=0.000
other_idle gridlock=0.000 unknown=0.000 outside=15.000 circle=0.000
