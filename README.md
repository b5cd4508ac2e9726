# geartrain

Works out a clock's exact beat rate and how its hands turn, from its gearing.
