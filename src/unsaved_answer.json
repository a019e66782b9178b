{"id":"d6513c1f-78b8-4b9c-8e4b-24c687edeeb8","place":"/questions/1#answer","path":"/questions/1","key":"1[]","presets":[],"changes":[[["terse"],"{\"kind\":\"text\",\"isOptional\":false,\"names\":[],\"parts\":[],\"rowKey\":null,\"hasPassword\":false}",[0,"Yes","Yes",null,false,[]],[0,"Yes, 2","Yes, 2",null,false,[]]],[["basis"],"{\"kind\":\"record\",\"isOptional\":true,\"names\":[\"id\",\"rewordings\",\"full\",\"terse\",\"last_day\"],\"parts\":[{\"kind\":\"text\",\"isOptional\":false,\"names\":[],\"parts\":[],\"rowKey\":null,\"hasPassword\":false},{\"kind\":\"number\",\"isOptional\":false,\"names\":[],\"parts\":[],\"rowKey\":null,\"hasPassword\":false},{\"kind\":\"text\",\"isOptional\":false,\"names\":[],\"parts\":[],\"rowKey\":null,\"hasPassword\":false},{\"kind\":\"text\",\"isOptional\":false,\"names\":[],\"parts\":[],\"rowKey\":null,\"hasPassword\":false},{\"kind\":\"parsed\",\"isOptional\":true,\"names\":[],\"parts\":[],\"rowKey\":null,\"hasPassword\":false}],\"rowKey\":null,\"hasPassword\":false}",[5,"","",null,false,[[0,"","",null,false,[]],[0,"","",null,false,[]],[0,"","",null,false,[]],[0,"","",null,false,[]],[5,"","",null,false,[]]],[[0,"","",null,false,[]],[0,"","",null,false,[]],[0,"","",null,false,[]],[0,"","",null,false,[]],[5,"","",null,false,[]]]],[1,"","",null,false,[[0,"c6937c64-f7c9-4b44-a2af-d29383e5fe9b","c6937c64-f7c9-4b44-a2af-d29383e5fe9b",null,false,[]],[0,"0","0",null,false,[]],[0,"Yes, with food","Yes, with food",null,false,[]],[0,"Yes","Yes",null,false,[]],[5,"","",null,false,[]]]]]],"fields":{"terse":[{"label":"Terse answer","text":"Yes, 2"}]},"changedAt":1803891600324}