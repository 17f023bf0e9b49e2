# heapsift

Learns which words of an untyped heap are links, by comparing snapshots of it. So far it reads the
snapshots, whose format is at the top of src/dump.stet.
