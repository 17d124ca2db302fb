第二天清早，对岸来了一条小船，船头站着个穿灰衣的少年，怀里抱着一柄没有鞘的长剑。
