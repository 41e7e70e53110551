
1117027656 10056 11 2 5312
