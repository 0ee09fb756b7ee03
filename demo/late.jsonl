{"trace_id":"booking-7","span_id":"g","parent_id":"a","service":"seats","name":"release","start_us":1714553999232000,"duration_us":15000}
{"trace_id":"search-1","span_id":"c","parent_id":"b","service":"cache","name":"get","start_us":1714553998017000,"duration_us":3000}
{"trace_id":"search-2","span_id":"c","parent_id":"b","service":"cache","name":"get","start_us":1714553998052000,"duration_us":3000}
