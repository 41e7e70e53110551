
1889274427 8726 10 2 4822
