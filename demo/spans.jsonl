{"trace_id":"booking-7","span_id":"b","parent_id":"a","service":"fares","name":"price","start_us":1714553998010000,"duration_us":140000}
{"trace_id":"booking-7","span_id":"f","parent_id":"d","service":"bank","name":"authorize","start_us":1714553998220000,"duration_us":1000000,"error":"timed out"}
{"trace_id":"search-1","span_id":"a","service":"web","name":"GET /flights","start_us":1714553998005000,"duration_us":120000}
{"trace_id":"booking-7","span_id":"a","service":"web","name":"POST /bookings","start_us":1714553998000000,"duration_us":1250000,"attributes":{"flight":"BA117"}}
{"trace_id":"search-2","span_id":"b","parent_id":"a","service":"fares","name":"search","start_us":1714553998050000,"duration_us":95000}
{"trace_id":"booking-7","span_id":"e","parent_id":"d","service":"fraud","name":"score","start_us":1714553998165000,"duration_us":45000}
{"trace_id":"search-1","span_id":"b","parent_id":"a","service":"fares","name":"search","start_us":1714553998015000,"duration_us":95000}
{"trace_id":"booking-7","span_id":"c","parent_id":"a","service":"seats","name":"hold","start_us":1714553998010000,"duration_us":60000}
{"trace_id":"search-2","span_id":"a","service":"web","name":"GET /flights","start_us":1714553998040000,"duration_us":120000}
{"trace_id":"booking-7","span_id":"d","parent_id":"a","service":"payments","name":"charge","start_us":1714553998160000,"duration_us":1070000}
