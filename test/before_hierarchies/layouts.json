{"all_fit":false,"formats":[{"name":"poster","width":1200,"height":1800,"layout":{"arrangement":"poster","boxes":[{"slot":"headline","box":{"x":60,"y":941,"width":1080,"height":430},"text":{"size":119,"line_height":143,"lines":[{"text":"Take the night train","x":60,"y":941,"width":1019},{"text":"to the coast this","x":60,"y":1084,"width":834},{"text":"summer","x":60,"y":1227,"width":430}]}},{"slot":"body","box":{"x":60,"y":1395,"width":1080,"height":214},"text":{"size":56,"line_height":68,"lines":[{"text":"Board after dinner, sleep in your own","x":60,"y":1400,"width":916},{"text":"cabin, and step off in time for breakfast on","x":60,"y":1468,"width":1043},{"text":"the harbor. Cabins from $59.","x":60,"y":1536,"width":713}]}},{"slot":"photo","box":{"x":60,"y":60,"width":1080,"height":857},"crop":{"x":479,"y":0,"width":2521,"height":2000}},{"slot":"logo","box":{"x":932,"y":1652,"width":207,"height":69},"crop":{"x":0,"y":0,"width":600,"height":200}},{"slot":"terms","box":{"x":60,"y":1633,"width":832,"height":107},"text":{"size":24,"line_height":29,"lines":[{"text":"One-way fare per person, sharing. Book by 30 June. Subject to availability.","x":60,"y":1672,"width":794}]}}],"dropped":[],"shortened":[]}},{"name":"billboard","width":970,"height":250,"layout":{"arrangement":"banner","boxes":[{"slot":"headline","box":{"x":225,"y":4,"width":624,"height":152},"text":{"size":63,"line_height":76,"lines":[{"text":"Take the night train to","x":225,"y":4,"width":610},{"text":"the coast this summer","x":225,"y":80,"width":617}]}},{"slot":"body","box":{"x":225,"y":158,"width":624,"height":75},"text":{"size":25,"line_height":30,"lines":[{"text":"Board after dinner, sleep in your own cabin, and step off","x":225,"y":165,"width":620},{"text":"in time for breakfast on the harbor. Cabins from $59.","x":225,"y":195,"width":580}]}},{"slot":"photo","box":{"x":8,"y":4,"width":207,"height":242},"crop":{"x":1245,"y":0,"width":1711,"height":2000}},{"slot":"logo","box":{"x":859,"y":108,"width":102,"height":34},"crop":{"x":0,"y":0,"width":600,"height":200}},{"slot":"terms","box":{"x":225,"y":235,"width":624,"height":11},"text":{"size":9,"line_height":11,"lines":[{"text":"One-way fare per person, sharing. Book by 30 June. Subject to availability.","x":225,"y":235,"width":298}]}}],"dropped":[],"shortened":[]}},{"name":"leaderboard","width":728,"height":90,"layout":{"arrangement":"banner","boxes":[{"slot":"headline","box":{"x":172,"y":4,"width":461,"height":37},"text":{"size":23,"line_height":28,"lines":[{"text":"Take the night train to the coast this summer","x":172,"y":8,"width":454}]}},{"slot":"body","box":{"x":172,"y":43,"width":461,"height":30},"text":{"size":12,"line_height":15,"lines":[{"text":"Board after dinner, sleep in your own cabin, and step off in time for breakfast on the","x":172,"y":43,"width":443},{"text":"harbor. Cabins from $59.","x":172,"y":58,"width":133}]}},{"slot":"photo","box":{"x":8,"y":4,"width":154,"height":82},"crop":{"x":0,"y":151,"width":3000,"height":1598}},{"slot":"logo","box":{"x":644,"y":32,"width":75,"height":25},"crop":{"x":0,"y":0,"width":600,"height":200}},{"slot":"terms","box":{"x":172,"y":75,"width":461,"height":11},"text":{"size":9,"line_height":11,"lines":[{"text":"One-way fare per person, sharing. Book by 30 June. Subject to availability.","x":172,"y":75,"width":298}]}}],"dropped":[],"shortened":[]}},{"name":"skyscraper","width":160,"height":600,"layout":{"arrangement":"tile","boxes":[{"slot":"headline","box":{"x":10,"y":258,"width":140,"height":161},"text":{"size":18,"line_height":22,"lines":[{"text":"Take the night","x":10,"y":305,"width":115},{"text":"train to the coast","x":10,"y":327,"width":134},{"text":"this summer","x":10,"y":349,"width":99}]}},{"slot":"body","box":{"x":10,"y":425,"width":140,"height":80},"text":{"size":13,"line_height":16,"lines":[{"text":"Board after dinner,","x":10,"y":425,"width":108},{"text":"sleep in your own cabin,","x":10,"y":441,"width":140},{"text":"and step off in time for","x":10,"y":457,"width":129},{"text":"breakfast on the harbor.","x":10,"y":473,"width":139},{"text":"Cabins from $59.","x":10,"y":489,"width":99}]}},{"slot":"photo","box":{"x":10,"y":10,"width":140,"height":242},"crop":{"x":1521,"y":0,"width":1158,"height":2000}},{"slot":"logo","box":{"x":20,"y":511,"width":120,"height":40},"crop":{"x":0,"y":0,"width":600,"height":200}},{"slot":"terms","box":{"x":10,"y":557,"width":140,"height":33},"text":{"size":9,"line_height":11,"lines":[{"text":"One-way fare per person, sharing.","x":10,"y":557,"width":137},{"text":"Book by 30 June. Subject to","x":10,"y":568,"width":113},{"text":"availability.","x":10,"y":579,"width":45}]}}],"dropped":[],"shortened":[]}},{"name":"rectangle","width":300,"height":250,"layout":{"arrangement":"tile","boxes":[{"slot":"headline","box":{"x":10,"y":89,"width":280,"height":50},"text":{"size":20,"line_height":24,"lines":[{"text":"Take the night train to the","x":10,"y":90,"width":227},{"text":"coast this summer","x":10,"y":114,"width":163}]}},{"slot":"body","box":{"x":10,"y":145,"width":280,"height":45},"text":{"size":12,"line_height":15,"lines":[{"text":"Board after dinner, sleep in your own cabin, and","x":10,"y":145,"width":255},{"text":"step off in time for breakfast on the harbor. Cabins","x":10,"y":160,"width":267},{"text":"from $59.","x":10,"y":175,"width":51}]}},{"slot":"photo","box":{"x":28,"y":10,"width":244,"height":73},"crop":{"x":0,"y":500,"width":3000,"height":900}},{"slot":"logo","box":{"x":126,"y":196,"width":48,"height":16},"crop":{"x":0,"y":0,"width":600,"height":200}},{"slot":"terms","box":{"x":10,"y":218,"width":280,"height":22},"text":{"size":9,"line_height":11,"lines":[{"text":"One-way fare per person, sharing. Book by 30 June. Subject to","x":10,"y":218,"width":252},{"text":"availability.","x":10,"y":229,"width":45}]}}],"dropped":[],"shortened":[]}},{"name":"square","width":200,"height":200,"layout":{"arrangement":"tile","boxes":[{"slot":"headline","box":{"x":10,"y":76,"width":180,"height":40},"text":{"size":16,"line_height":20,"lines":[{"text":"Take the night train to","x":10,"y":76,"width":155},{"text":"the coast this summer","x":10,"y":96,"width":157}]}},{"slot":"body","box":{"x":10,"y":122,"width":180,"height":18},"text":{"size":15,"line_height":18,"lines":[{"text":"Cabins from $59.","x":10,"y":122,"width":115}]}},{"slot":"photo","box":{"x":10,"y":10,"width":180,"height":60},"crop":{"x":0,"y":450,"width":3000,"height":1000}},{"slot":"logo","box":{"x":76,"y":146,"width":48,"height":16},"crop":{"x":0,"y":0,"width":600,"height":200}},{"slot":"terms","box":{"x":10,"y":168,"width":180,"height":22},"text":{"size":9,"line_height":11,"lines":[{"text":"One-way fare per person, sharing. Book by","x":10,"y":168,"width":172},{"text":"30 June. Subject to availability.","x":10,"y":179,"width":124}]}}],"dropped":[],"shortened":["body"]}},{"name":"banner","width":468,"height":50,"layout":{"arrangement":"banner","boxes":[{"slot":"headline","box":{"x":8,"y":4,"width":378,"height":29},"text":{"size":19,"line_height":23,"lines":[{"text":"Take the night train to the coast this summer","x":8,"y":7,"width":375}]}},{"slot":"logo","box":{"x":396,"y":14,"width":63,"height":21},"crop":{"x":0,"y":0,"width":600,"height":200}},{"slot":"terms","box":{"x":8,"y":35,"width":378,"height":11},"text":{"size":9,"line_height":11,"lines":[{"text":"One-way fare per person, sharing. Book by 30 June. Subject to availability.","x":8,"y":35,"width":298}]}}],"dropped":["body","photo"],"shortened":[]}},{"name":"mobile","width":320,"height":50,"refusal":{"reason":"not_enough_room","message":"The required slots don't fit together, even at their minimum sizes.","width_needed":372,"height_needed":52}}]}