shift 2027-03-01T14:00:00.000+08:00 2027-03-01T22:00:00.000+08:00 finished
no_bottleneck 2027-03-01T14:00:00.000+08:00 2027-03-01T17:00:00.310+08:00
bottleneck 2027-03-01T17:00:00.310+08:00 2027-03-01T17:00:03.528+08:00 etch idle_caused=3.108
no_bottleneck 2027-03-01T17:00:03.528+08:00 2027-03-01T22:00:00.000+08:00
gridlock 2027-03-01T17:00:03.528+08:00 2027-03-01T17:10:00.420+08:00 robot etch
station stocker busy=0.000 broken=0.000 starved=0.000 blocked=0.000 unknown=28800.000 as_bottleneck=0.000 idle_caused=0.000
station robot busy=0.000 broken=0.000 starved=0.000 blocked=600.000 unknown=28200.000 as_bottleneck=0.000 idle_caused=0.000
station etch busy=3.218 broken=0.000 starved=0.000 blocked=600.000 unknown=28196.782 as_bottleneck=3.218 idle_caused=3.108
station wash busy=0.000 broken=0.000 starved=0.000 blocked=0.000 unknown=28800.000 as_bottleneck=0.000 idle_caused=0.000
station furnace busy=0.000 broken=0.000 starved=0.000 blocked=0.000 unknown=28800.000 as_bottleneck=0.000 idle_caused=0.000
other_idle gridlock=1193.784 unknown=3.108 outside=0.000 circle=0.000
