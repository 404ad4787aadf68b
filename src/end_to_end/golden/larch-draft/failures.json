{"by_id":{}}