{"title":"","layout":{"name":{"top":190,"height":250,"align":"center"},"role":{"top":460,"height":120,"align":"center"},"symbols":"above","has_ribbon":true},"format":"lanyard","edge":{"slots":[{"open":{"mark":{"name":"Till","symbol":"star","ink":"red"},"roles":[0],"barred":[],"is_printed":true}},"spare","spare","spare","spare","spare","spare","spare","spare","spare","spare","spare"]},"roles":[[0,"Vendor"]],"people":[[2,{"name":"Ann","role":0}]],"worn":[{"wearer":1,"name":"Gus","role":"Vendor","format":"lanyard","tabs":[{"name":"Till","symbol":"star","ink":"red"},null,null,null,null,null,null,null,null,null,null,null]},{"wearer":2,"name":"Ann","role":"Vendor","format":"lanyard","tabs":[{"name":"Till","symbol":"star","ink":"red"},null,null,null,null,null,null,null,null,null,null,null]}],"next_id":3}
