written,reading
3,삼
HUB,허브
