Ashby village school, 1912.
Back row, left to right: (1) Josiah Wren; (2) Edith Finch; (3) possibly Tom Hale; (4) Ada Finch; (5) possibly Tom Hale; (6) possibly Nellie Cobb or Rose Tanner; (7) Walter Pryce.
Middle row, left to right: (8) unknown; (9) Sidney Cobb; (10) unknown; (11) unknown; (12) possibly George Reeve; (13) Harold Finch.
Front row, left to right: (14) possibly Lily Marsh; (15) unknown; (16) unknown.

Questions
1. Is Tom Hale no. 3 or no. 5?
   Tom Hale can't be both no. 3 and no. 5.
   No. 3 as Tom Hale: Joan Pryce is fairly sure.
   No. 5 as Tom Hale: Peter Hale is certain.
2. Is no. 6 Nellie Cobb or Rose Tanner?
   No. 6 can't be both Nellie Cobb and Rose Tanner.
   No. 6 as Nellie Cobb: Mary Cobb is fairly sure.
   No. 6 as Rose Tanner: Peter Hale is only guessing.
3. Could no. 10 be a relative of Doris Tanner, or is a date wrong?
   No. 10 can't be Doris Tanner, who wasn't born until 1918.
   No. 10 as Doris Tanner: Alan Reeve is only guessing.
4. Can anyone confirm that no. 12 is George Reeve?
   Alan Reeve is fairly sure.
5. Can anyone confirm that no. 14 is Lily Marsh?
   Mary Cobb is only guessing.
6. When was George Reeve born?
   It's needed to check the name against the picture's date.
7. Who are nos. 8, 10, 11, 15 and 16?

Already rejected
No. 11 as Nellie Cobb, from Alan Reeve. Reason: Mary Cobb says that Nellie was the tallest girl, and always at the back


Harvest at Glebe Farm, 1915–1923.
Back row, left to right: (1) unknown; (2) possibly Tom Hale; (3) possibly Martha Finch; (4) Walter Pryce.
Front row, left to right: (5) possibly Doris Tanner; (6) unknown; (7) unknown.

Questions
1. Was the picture taken by 1917, or not until 1918 or later?
   Tom Hale (died 1917) and Doris Tanner (born 1918) can't both be here.
   No. 2 as Tom Hale: Peter Hale is fairly sure.
   No. 5 as Doris Tanner: Alan Reeve is fairly sure.
2. Can anyone confirm that no. 3 is Martha Finch?
   Joan Pryce is fairly sure.
3. Who are nos. 1, 6 and 7?


The Pryce wedding, 1926.
Back row, left to right: (1) possibly Rose Tanner; (2) Sidney Cobb; (3) unknown; (4) possibly Josiah Wren; (5) unknown; (6) unknown.
Front row, left to right: (7) Edith Finch; (8) Walter Pryce; (9) Ada Finch; (10) Martha Finch; (11) unknown.

Questions
1. Could no. 5 be a relative of Tom Hale, or is a date wrong?
   No. 5 can't be Tom Hale, who had died in 1917.
   No. 5 as Tom Hale: Joan Pryce is only guessing.
2. Can anyone confirm that no. 1 is Rose Tanner?
   Alan Reeve is fairly sure.
3. Can anyone confirm that no. 4 is Josiah Wren?
   Peter Hale is only guessing.
4. Who are nos. 3, 5, 6 and 11?
