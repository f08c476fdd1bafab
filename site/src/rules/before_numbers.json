{"title":"Tansy County Fair","layout":{"name":{"top":190,"height":250,"align":"center"},"role":{"top":460,"height":120,"align":"center"},"symbols":"above","has_ribbon":true},"format":"lanyard","edge":{"slots":[{"open":{"mark":{"name":"Main Gate","symbol":"star","ink":"red"},"roles":[0,3,5,9,12],"barred":[],"is_printed":true}},{"open":{"mark":{"name":"Show Ring","symbol":"horseshoe","ink":"yellow"},"roles":[0,3,5],"barred":[],"is_printed":true}},{"open":{"mark":{"name":"Barns","symbol":"barn","ink":"lime"},"roles":[0,3,5],"barred":[],"is_printed":true}},{"open":{"mark":{"name":"Food Court","symbol":"heart","ink":"pink"},"roles":[3,9,12],"barred":[],"is_printed":true}},{"open":{"mark":{"name":"Stage","symbol":"bolt","ink":"blue"},"roles":[0,3,12],"barred":[],"is_printed":true}},{"open":{"mark":{"name":"Cash Office","symbol":"crown","ink":"orange"},"roles":[3,9],"barred":[],"is_printed":true}},{"open":{"mark":{"name":"Night Camp","symbol":"moon","ink":"purple"},"roles":[0,3,5],"barred":[],"is_printed":true}},"spare","spare","spare","spare","spare"]},"roles":[[0,"Judge"],[3,"Fair Board"],[5,"Exhibitor"],[9,"Vendor"],[12,"Performer"]],"people":[[1,{"name":"Marisol Okafor","role":0}],[2,{"name":"Walt Lindqvist","role":0}],[4,{"name":"June Abernathy","role":3}],[6,{"name":"Bo Yi","role":5}],[7,{"name":"Henrietta Featherstone-Vance","role":5}],[8,{"name":"Tomás Quiñones","role":5}],[10,{"name":"Priya Raman","role":9}],[11,{"name":"Gus Delacroix","role":9}],[13,{"name":"Dolly Whitefeather","role":12}],[14,{"name":"Kofi Brennan","role":12}]],"worn":[{"wearer":1,"name":"Marisol Okafor","role":"Judge","format":"lanyard","tabs":[{"name":"Main Gate","symbol":"star","ink":"red"},{"name":"Show Ring","symbol":"horseshoe","ink":"yellow"},{"name":"Barns","symbol":"barn","ink":"lime"},null,{"name":"Stage","symbol":"bolt","ink":"blue"},null,{"name":"Night Camp","symbol":"moon","ink":"purple"},null,null,null,null,null]},{"wearer":2,"name":"Walt Lindqvist","role":"Judge","format":"lanyard","tabs":[{"name":"Main Gate","symbol":"star","ink":"red"},{"name":"Show Ring","symbol":"horseshoe","ink":"yellow"},{"name":"Barns","symbol":"barn","ink":"lime"},null,{"name":"Stage","symbol":"bolt","ink":"blue"},null,{"name":"Night Camp","symbol":"moon","ink":"purple"},null,null,null,null,null]},{"wearer":4,"name":"June Abernathy","role":"Fair Board","format":"lanyard","tabs":[{"name":"Main Gate","symbol":"star","ink":"red"},{"name":"Show Ring","symbol":"horseshoe","ink":"yellow"},{"name":"Barns","symbol":"barn","ink":"lime"},{"name":"Food Court","symbol":"heart","ink":"pink"},{"name":"Stage","symbol":"bolt","ink":"blue"},{"name":"Cash Office","symbol":"crown","ink":"orange"},{"name":"Night Camp","symbol":"moon","ink":"purple"},null,null,null,null,null]},{"wearer":6,"name":"Bo Yi","role":"Exhibitor","format":"lanyard","tabs":[{"name":"Main Gate","symbol":"star","ink":"red"},{"name":"Show Ring","symbol":"horseshoe","ink":"yellow"},{"name":"Barns","symbol":"barn","ink":"lime"},null,null,null,{"name":"Night Camp","symbol":"moon","ink":"purple"},null,null,null,null,null]},{"wearer":7,"name":"Henrietta Featherstone-Vance","role":"Exhibitor","format":"lanyard","tabs":[{"name":"Main Gate","symbol":"star","ink":"red"},{"name":"Show Ring","symbol":"horseshoe","ink":"yellow"},{"name":"Barns","symbol":"barn","ink":"lime"},null,null,null,{"name":"Night Camp","symbol":"moon","ink":"purple"},null,null,null,null,null]},{"wearer":8,"name":"Tomás Quiñones","role":"Exhibitor","format":"lanyard","tabs":[{"name":"Main Gate","symbol":"star","ink":"red"},{"name":"Show Ring","symbol":"horseshoe","ink":"yellow"},{"name":"Barns","symbol":"barn","ink":"lime"},null,null,null,{"name":"Night Camp","symbol":"moon","ink":"purple"},null,null,null,null,null]},{"wearer":10,"name":"Priya Raman","role":"Vendor","format":"lanyard","tabs":[{"name":"Main Gate","symbol":"star","ink":"red"},null,null,{"name":"Food Court","symbol":"heart","ink":"pink"},null,{"name":"Cash Office","symbol":"crown","ink":"orange"},null,null,null,null,null,null]},{"wearer":11,"name":"Gus Delacroix","role":"Vendor","format":"lanyard","tabs":[{"name":"Main Gate","symbol":"star","ink":"red"},null,null,{"name":"Food Court","symbol":"heart","ink":"pink"},null,{"name":"Cash Office","symbol":"crown","ink":"orange"},null,null,null,null,null,null]},{"wearer":13,"name":"Dolly Whitefeather","role":"Performer","format":"lanyard","tabs":[{"name":"Main Gate","symbol":"star","ink":"red"},null,null,{"name":"Food Court","symbol":"heart","ink":"pink"},{"name":"Stage","symbol":"bolt","ink":"blue"},null,null,null,null,null,null,null]},{"wearer":14,"name":"Kofi Brennan","role":"Performer","format":"lanyard","tabs":[{"name":"Main Gate","symbol":"star","ink":"red"},null,null,{"name":"Food Court","symbol":"heart","ink":"pink"},{"name":"Stage","symbol":"bolt","ink":"blue"},null,null,null,null,null,null,null]},{"wearer":1,"name":"Marisol Okafor","role":"Judge","format":"lanyard","tabs":[{"name":"Main Gate","symbol":"star","ink":"red"},{"name":"Show Ring","symbol":"horseshoe","ink":"yellow"},{"name":"Barns","symbol":"barn","ink":"lime"},null,{"name":"Stage","symbol":"bolt","ink":"blue"},null,{"name":"Night Camp","symbol":"moon","ink":"purple"},null,null,null,null,null]},{"wearer":2,"name":"Walt Lindqvist","role":"Judge","format":"lanyard","tabs":[{"name":"Main Gate","symbol":"star","ink":"red"},{"name":"Show Ring","symbol":"horseshoe","ink":"yellow"},{"name":"Barns","symbol":"barn","ink":"lime"},null,{"name":"Stage","symbol":"bolt","ink":"blue"},null,{"name":"Night Camp","symbol":"moon","ink":"purple"},null,null,null,null,null]},{"wearer":4,"name":"June Abernathy","role":"Fair Board","format":"lanyard","tabs":[{"name":"Main Gate","symbol":"star","ink":"red"},{"name":"Show Ring","symbol":"horseshoe","ink":"yellow"},{"name":"Barns","symbol":"barn","ink":"lime"},{"name":"Food Court","symbol":"heart","ink":"pink"},{"name":"Stage","symbol":"bolt","ink":"blue"},{"name":"Cash Office","symbol":"crown","ink":"orange"},{"name":"Night Camp","symbol":"moon","ink":"purple"},null,null,null,null,null]},{"wearer":6,"name":"Bo Yi","role":"Exhibitor","format":"lanyard","tabs":[{"name":"Main Gate","symbol":"star","ink":"red"},{"name":"Show Ring","symbol":"horseshoe","ink":"yellow"},{"name":"Barns","symbol":"barn","ink":"lime"},null,null,null,{"name":"Night Camp","symbol":"moon","ink":"purple"},null,null,null,null,null]},{"wearer":7,"name":"Henrietta Featherstone-Vance","role":"Exhibitor","format":"lanyard","tabs":[{"name":"Main Gate","symbol":"star","ink":"red"},{"name":"Show Ring","symbol":"horseshoe","ink":"yellow"},{"name":"Barns","symbol":"barn","ink":"lime"},null,null,null,{"name":"Night Camp","symbol":"moon","ink":"purple"},null,null,null,null,null]},{"wearer":8,"name":"Tomás Quiñones","role":"Exhibitor","format":"lanyard","tabs":[{"name":"Main Gate","symbol":"star","ink":"red"},{"name":"Show Ring","symbol":"horseshoe","ink":"yellow"},{"name":"Barns","symbol":"barn","ink":"lime"},null,null,null,{"name":"Night Camp","symbol":"moon","ink":"purple"},null,null,null,null,null]},{"wearer":10,"name":"Priya Raman","role":"Vendor","format":"lanyard","tabs":[{"name":"Main Gate","symbol":"star","ink":"red"},null,null,{"name":"Food Court","symbol":"heart","ink":"pink"},null,{"name":"Cash Office","symbol":"crown","ink":"orange"},null,null,null,null,null,null]},{"wearer":11,"name":"Gus Delacroix","role":"Vendor","format":"lanyard","tabs":[{"name":"Main Gate","symbol":"star","ink":"red"},null,null,{"name":"Food Court","symbol":"heart","ink":"pink"},null,{"name":"Cash Office","symbol":"crown","ink":"orange"},null,null,null,null,null,null]},{"wearer":13,"name":"Dolly Whitefeather","role":"Performer","format":"lanyard","tabs":[{"name":"Main Gate","symbol":"star","ink":"red"},null,null,{"name":"Food Court","symbol":"heart","ink":"pink"},{"name":"Stage","symbol":"bolt","ink":"blue"},null,null,null,null,null,null,null]},{"wearer":14,"name":"Kofi Brennan","role":"Performer","format":"lanyard","tabs":[{"name":"Main Gate","symbol":"star","ink":"red"},null,null,{"name":"Food Court","symbol":"heart","ink":"pink"},{"name":"Stage","symbol":"bolt","ink":"blue"},null,null,null,null,null,null,null]}],"past_names":[],"next_id":15}
