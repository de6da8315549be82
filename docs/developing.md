# How it's built
Each tree is kept as one list of its nodes (packed.stet), and every operation is a loop. model/ defines the same operations by recursion, which is easier to reason about, and never runs. The rules above are proved of those definitions, and each loop is proved to give their answers.

A replica (replica.stet) is a stamp and a map from each key and version to a value (records.stet). Its version says which writes it has heard of, so one that it has heard of and lacks was removed. That's why it needs no markers, and why a snapshot has to be whole, and an update has to name what it leaves out.

The idea is from "Interval Tree Clocks: A Logical Clock for Dynamic Systems", by Almeida, Baquero and Fonte (2008). The text and the exact counts differ from that paper's, so stamps can't be exchanged with other implementations.
