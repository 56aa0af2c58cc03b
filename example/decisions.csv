decision,deals,lines,reason
pair,6,5,The east office signed this order
uphold,,6,A second order that was left off the list
uphold,7,,Shared with the west region
