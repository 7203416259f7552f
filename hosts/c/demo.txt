== The trench as it was recorded
Level 0: 1001, not before AD 330 (find 3 in 1002)
Level 1: 1002, not before AD 330 (find 3 in 1002)
Level 2: 1003, not before AD 123 (structure 1004)
Level 3: 1004=1005, not before AD 123 (structure 1004), not after AD 138 (structure 1004)
Level 4: 1006, not before AD 98 (find 0 in 1006), not after AD 138 (structure 1004)
Level 4: 1007, not before 44 BC (find 1 in 1007), not after AD 138 (structure 1004)
Level 5: 1008, not after AD 138 (structure 1004)
Draw 1001 over 1002, for note 0: 1001 lies above 1002
Draw 1002 over 1003, for note 2: 1002 lies above 1003
Draw 1003 over 1004=1005, for note 3: 1003 cuts 1004
Draw 1004=1005 over 1006, for note 6: 1004 lies above 1006
Draw 1004=1005 over 1007, for note 7: 1007 lies below 1005
Draw 1006 over 1008, for note 8: 1006 lies above 1008
Draw 1007 over 1008, for note 9: 1007 lies above 1008
Find 2, of AD 364, is unstratified and dates nothing.
== If nobody had noticed the burrow
Conflict: structure 1004 was built by AD 138, but it seals AD 1600 (find 4 in 1007)
  note 5: 1004 is the same as 1005
  note 7: 1007 lies below 1005
== If note 9 had the wrong number
These notes form a loop:
  note 3: 1003 cuts 1004
  note 5: 1004 is the same as 1005
  note 7: 1007 lies below 1005
  note 9: 1007 lies above 1003
== If it had a number that was never given out
Note 9 names an unknown context.
== A draft, if a slip were on both sheets
These notes form a loop:
  suspect note 2: 1002 lies above 1003
  note 4: 1006 is cut by 1003
  suspect note 10: 1006 lies above 1002
  suspect note 11: 1002 lies below 1006
This draft sets aside:
  note 2: 1002 lies above 1003
  note 10: 1006 lies above 1002
  note 11: 1002 lies below 1006
A wrong note may be kept if it closes no loop, or if there are more mistakes than loops.
Level 0: 1001, not before AD 330 (find 3 in 1002)
Level 0: 1003, not before AD 123 (structure 1004)
Level 1: 1002, not before AD 330 (find 3 in 1002)
Level 1: 1004=1005, not before AD 123 (structure 1004), not after AD 138 (structure 1004)
Level 2: 1006, not before AD 98 (find 0 in 1006), not after AD 138 (structure 1004)
Level 2: 1007, not before 44 BC (find 1 in 1007), not after AD 138 (structure 1004)
Level 3: 1008, not after AD 138 (structure 1004)
Draw 1001 over 1002, for note 0: 1001 lies above 1002
Draw 1001 over 1004=1005, for note 1: 1001 lies above 1005
Draw 1003 over 1004=1005, for note 3: 1003 cuts 1004
Draw 1004=1005 over 1006, for note 6: 1004 lies above 1006
Draw 1004=1005 over 1007, for note 7: 1007 lies below 1005
Draw 1006 over 1008, for note 8: 1006 lies above 1008
Draw 1007 over 1008, for note 9: 1007 lies above 1008
