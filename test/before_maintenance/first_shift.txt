shift 2027-03-01T14:00:00.000+08:00 2027-03-01T22:00:00.000+08:00 finished
no_bottleneck 2027-03-01T14:00:00.000+08:00 2027-03-01T17:00:00.000+08:00
bottleneck 2027-03-01T17:00:00.000+08:00 2027-03-01T17:00:20.000+08:00 spare idle_caused=30.000
bottleneck 2027-03-01T17:00:20.000+08:00 2027-03-01T17:01:00.000+08:00 etch idle_caused=160.000
no_bottleneck 2027-03-01T17:01:00.000+08:00 2027-03-01T22:00:00.000+08:00
station stocker busy=0.000 broken=0.000 starved=0.000 blocked=50.000 unknown=28750.000 as_bottleneck=0.000 idle_caused=0.000
station robot busy=0.000 broken=0.000 starved=0.000 blocked=50.000 unknown=28750.000 as_bottleneck=0.000 idle_caused=0.000
station etch busy=50.000 broken=0.000 starved=0.000 blocked=0.000 unknown=28750.000 as_bottleneck=40.000 idle_caused=160.000
station spare busy=0.000 broken=20.000 starved=40.000 blocked=0.000 unknown=28740.000 as_bottleneck=20.000 idle_caused=30.000
station wash busy=0.000 broken=0.000 starved=50.000 blocked=0.000 unknown=28750.000 as_bottleneck=0.000 idle_caused=0.000
other_idle gridlock=0.000 unknown=0.000 outside=0.000 circle=0.000
shift 2027-03-01T14:00:00.000+08:00 2027-03-01T22:00:00.000+08:00 finished
no_bottleneck 2027-03-01T14:00:00.000+08:00 2027-03-01T22:00:00.000+08:00
station robot busy=0.000 broken=0.000 starved=0.000 blocked=50.000 unknown=28750.000 as_bottleneck=0.000 idle_caused=0.000
held_up_by etch idle=40.000
held_up_by spare idle=10.000
other_idle gridlock=0.000 unknown=0.000 outside=0.000 circle=0.000
shift 2027-03-01T14:00:00.000+08:00 2027-03-01T22:00:00.000+08:00 finished
no_bottleneck 2027-03-01T14:00:00.000+08:00 2027-03-01T17:00:00.000+08:00
bottleneck 2027-03-01T17:00:00.000+08:00 2027-03-01T17:00:20.000+08:00 spare idle_caused=30.000
bottleneck 2027-03-01T17:00:20.000+08:00 2027-03-01T17:01:00.000+08:00 etch idle_caused=160.000
no_bottleneck 2027-03-01T17:01:00.000+08:00 2027-03-01T22:00:00.000+08:00
station etch busy=50.000 broken=0.000 starved=0.000 blocked=0.000 unknown=28750.000 as_bottleneck=40.000 idle_caused=160.000
station spare busy=0.000 broken=20.000 starved=40.000 blocked=0.000 unknown=28740.000 as_bottleneck=20.000 idle_caused=30.000
station wash busy=0.000 broken=0.000 starved=50.000 blocked=0.000 unknown=28750.000 as_bottleneck=0.000 idle_caused=0.000
held_up_by etch idle=80.000
held_up_by spare idle=10.000
other_idle gridlock=0.000 unknown=0.000 outside=0.000 circle=0.000
