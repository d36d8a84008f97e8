# splitbrain
Decides, on each side of a network partition, which members of a cluster stay up.
