# Mainframe Peak Charge Planner

An HTTP service that estimates software charges from rolling peaks in mainframe use, and shows what
a cap or a moved batch job would save. So far it only stores the names of partitions.
