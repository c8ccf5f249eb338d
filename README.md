# Moving Bottleneck Finder

A server that collects the state changes of a chip factory's wafer handling stations over TCP.
