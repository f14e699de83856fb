
338911084 6083 22 2 4143
