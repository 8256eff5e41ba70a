
2769753348 34626 48 2 6243
