{"album":{"people":[[1,{"name":"Josiah Wren","life":{"born":1861,"died":1934}}],[2,{"name":"Martha Finch","life":{"born":1876,"died":1950}}],[3,{"name":"Tom Hale","life":{"born":1899,"died":1917}}],[4,{"name":"Walter Pryce","life":{"born":1900,"died":1972}}],[5,{"name":"Edith Finch","life":{"born":1901,"died":1987}}],[6,{"name":"Nellie Cobb","life":{"born":1901,"died":1979}}],[7,{"name":"Rose Tanner","life":{"born":1902}}],[8,{"name":"Sidney Cobb","life":{"born":1902,"died":1968}}],[9,{"name":"Ada Finch","life":{"born":1903,"died":1991}}],[10,{"name":"Harold Finch","life":{"born":1905,"died":1944}}],[11,{"name":"Lily Marsh","life":{"born":1905,"died":1999}}],[12,{"name":"Doris Tanner","life":{"born":1918,"died":2009}}],[13,{"name":"George Reeve","life":{}}]],"photos":[[14,{"title":"Ashby village school","taken":{"first":1912,"last":1912},"scene":{"setting":"school","rows":[[{"role":"man","face":3},{"role":"girl","face":12},{"role":"boy","face":101},{"role":"girl","face":5},{"role":"boy","face":18},{"role":"girl","face":31},{"role":"boy","face":25}],[{"role":"boy","face":102},{"role":"boy","face":9},{"role":"girl","face":47},{"role":"girl","face":103},{"role":"boy","face":36},{"role":"boy","face":40}],[{"role":"girl","face":52},{"role":"boy","face":104},{"role":"girl","face":105},{"role":"boy","face":106},{"role":"girl","face":107}]]}}],[43,{"title":"Harvest at Glebe Farm","taken":{"first":1915,"last":1923},"scene":{"setting":"field","rows":[[{"role":"man","face":111},{"role":"man","face":18},{"role":"woman","face":64},{"role":"man","face":25}],[{"role":"girl","face":77},{"role":"woman","face":112},{"role":"boy","face":113}]]}}],[54,{"title":"The Pryce wedding","taken":{"first":1926,"last":1926},"scene":{"setting":"church","rows":[[{"role":"woman","face":47},{"role":"man","face":9},{"role":"woman","face":121},{"role":"man","face":3},{"role":"man","face":101},{"role":"man","face":40}],[{"role":"woman","face":12},{"role":"groom","face":25},{"role":"bride","face":5},{"role":"woman","face":64},{"role":"girl","face":122}]]}}],[73,{"title":"The infants' class","taken":{"first":1933,"last":1935},"scene":{"setting":"school","rows":[[{"role":"man","face":465708},{"role":"girl","face":449656},{"role":"boy","face":936378},{"role":"girl","face":825039},{"role":"girl","face":52882}],[{"role":"girl","face":454736},{"role":"boy","face":953186},{"role":"girl","face":325510},{"role":"boy","face":871593}]]}}]],"figures":[[15,{"photo":14,"frame":{"left":88,"top":52,"right":183,"bottom":166},"chain":15}],[16,{"photo":14,"frame":{"left":240,"top":92,"right":335,"bottom":206},"chain":16}],[17,{"photo":14,"frame":{"left":395,"top":98,"right":490,"bottom":212},"chain":17}],[18,{"photo":14,"frame":{"left":553,"top":92,"right":648,"bottom":206},"chain":18}],[19,{"photo":14,"frame":{"left":709,"top":95,"right":804,"bottom":209},"chain":19}],[20,{"photo":14,"frame":{"left":865,"top":98,"right":960,"bottom":212},"chain":20}],[21,{"photo":14,"frame":{"left":1013,"top":95,"right":1108,"bottom":209},"chain":21}],[22,{"photo":14,"frame":{"left":137,"top":245,"right":232,"bottom":359},"chain":22}],[23,{"photo":14,"frame":{"left":309,"top":252,"right":404,"bottom":366},"chain":23}],[24,{"photo":14,"frame":{"left":468,"top":242,"right":563,"bottom":356},"chain":24}],[25,{"photo":14,"frame":{"left":634,"top":242,"right":729,"bottom":356},"chain":25}],[26,{"photo":14,"frame":{"left":798,"top":255,"right":893,"bottom":369},"chain":26}],[27,{"photo":14,"frame":{"left":968,"top":242,"right":1063,"bottom":356},"chain":27}],[28,{"photo":14,"frame":{"left":225,"top":399,"right":320,"bottom":513},"chain":28}],[29,{"photo":14,"frame":{"left":387,"top":389,"right":482,"bottom":503},"chain":29}],[30,{"photo":14,"frame":{"left":554,"top":408,"right":649,"bottom":522},"chain":30}],[44,{"photo":43,"frame":{"left":216,"top":27,"right":339,"bottom":174},"chain":44}],[45,{"photo":43,"frame":{"left":434,"top":37,"right":557,"bottom":184},"chain":45}],[46,{"photo":43,"frame":{"left":649,"top":51,"right":772,"bottom":198},"chain":46}],[47,{"photo":43,"frame":{"left":855,"top":37,"right":978,"bottom":184},"chain":21}],[48,{"photo":43,"frame":{"left":321,"top":305,"right":444,"bottom":452},"chain":48}],[49,{"photo":43,"frame":{"left":536,"top":248,"right":659,"bottom":395},"chain":49}],[50,{"photo":43,"frame":{"left":749,"top":301,"right":872,"bottom":448},"chain":50}],[55,{"photo":54,"frame":{"left":89,"top":51,"right":208,"bottom":193},"chain":55}],[56,{"photo":54,"frame":{"left":275,"top":65,"right":394,"bottom":207},"chain":23}],[57,{"photo":54,"frame":{"left":446,"top":65,"right":565,"bottom":207},"chain":57}],[58,{"photo":54,"frame":{"left":629,"top":60,"right":748,"bottom":202},"chain":58}],[59,{"photo":54,"frame":{"left":808,"top":60,"right":927,"bottom":202},"chain":59}],[60,{"photo":54,"frame":{"left":993,"top":51,"right":1112,"bottom":193},"chain":60}],[61,{"photo":54,"frame":{"left":123,"top":240,"right":242,"bottom":382},"chain":16}],[62,{"photo":54,"frame":{"left":332,"top":244,"right":451,"bottom":386},"chain":21}],[63,{"photo":54,"frame":{"left":541,"top":240,"right":660,"bottom":382},"chain":18}],[64,{"photo":54,"frame":{"left":752,"top":258,"right":871,"bottom":400},"chain":64}],[65,{"photo":54,"frame":{"left":951,"top":306,"right":1070,"bottom":448},"chain":65}]],"suggestions":[[31,{"figure":15,"person":1,"testimony":{"source":"The back of the print","sureness":"certain","remark":"Mr Wren, master"},"verdict":"confirmed"}],[32,{"figure":16,"person":5,"testimony":{"source":"Joan Pryce","sureness":"certain","remark":"My great-aunt"},"verdict":"confirmed"}],[33,{"figure":19,"person":3,"testimony":{"source":"Peter Hale","sureness":"certain","remark":"We have his army portrait at home"},"verdict":"open"}],[34,{"figure":20,"person":6,"testimony":{"source":"Mary Cobb","sureness":"fairly_sure","remark":""},"verdict":"open"}],[35,{"figure":20,"person":7,"testimony":{"source":"Peter Hale","sureness":"guess","remark":""},"verdict":"open"}],[36,{"figure":17,"person":3,"testimony":{"source":"Joan Pryce","sureness":"fairly_sure","remark":"Gran always pointed to the boy by the door"},"verdict":"open"}],[37,{"figure":23,"person":8,"testimony":{"source":"Mary Cobb","sureness":"certain","remark":"My grandfather"},"verdict":"confirmed"}],[38,{"figure":24,"person":12,"testimony":{"source":"Alan Reeve","sureness":"guess","remark":"She has the Tanner look"},"verdict":"open"}],[39,{"figure":25,"person":6,"testimony":{"source":"Alan Reeve","sureness":"guess","remark":""},"verdict":{"rejected":"Mary Cobb says that Nellie was the tallest girl, and always at the back"}}],[40,{"figure":26,"person":13,"testimony":{"source":"Alan Reeve","sureness":"fairly_sure","remark":""},"verdict":"open"}],[41,{"figure":27,"person":10,"testimony":{"source":"Joan Pryce","sureness":"certain","remark":""},"verdict":"confirmed"}],[42,{"figure":28,"person":11,"testimony":{"source":"Mary Cobb","sureness":"guess","remark":""},"verdict":"open"}],[51,{"figure":45,"person":3,"testimony":{"source":"Peter Hale","sureness":"fairly_sure","remark":"Just before he joined up"},"verdict":"open"}],[52,{"figure":46,"person":2,"testimony":{"source":"Joan Pryce","sureness":"fairly_sure","remark":""},"verdict":"open"}],[53,{"figure":48,"person":12,"testimony":{"source":"Alan Reeve","sureness":"fairly_sure","remark":""},"verdict":"open"}],[66,{"figure":55,"person":7,"testimony":{"source":"Alan Reeve","sureness":"fairly_sure","remark":""},"verdict":"open"}],[67,{"figure":58,"person":1,"testimony":{"source":"Peter Hale","sureness":"guess","remark":"The old schoolmaster?"},"verdict":"open"}],[68,{"figure":59,"person":3,"testimony":{"source":"Joan Pryce","sureness":"guess","remark":""},"verdict":"open"}],[69,{"figure":62,"person":4,"testimony":{"source":"The parish magazine","sureness":"certain","remark":"July 1926"},"verdict":"confirmed"}],[70,{"figure":63,"person":9,"testimony":{"source":"The parish magazine","sureness":"certain","remark":"July 1926"},"verdict":"confirmed"}],[71,{"figure":63,"person":9,"testimony":{"source":"Joan Pryce","sureness":"certain","remark":"My grandmother"},"verdict":"open"}],[72,{"figure":64,"person":2,"testimony":{"source":"Joan Pryce","sureness":"certain","remark":"The bride's mother"},"verdict":"confirmed"}]],"next_id":74}}
