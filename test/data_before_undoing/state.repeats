*ûíBL<gê4þ…Áˆw9ÒOP§ÅÍÃ¼©hØ
_&
‹S(Àh