# Where the Memory Went

`memwent` compares a Linux process's memory maps over time, and shows where the growth happened.
