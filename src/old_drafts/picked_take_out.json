{"id":"10f79fff-8440-46f3-b9ce-93da92da6899","place":"/write#clue","path":"/write","key":"1[[[\"steps\"],\"{\\\"kind\\\":\\\"list\\\",\\\"isOptional\\\":false,\\\"names\\\":[],\\\"parts\\\":[{\\\"kind\\\":\\\"record\\\",\\\"isOptional\\\":false,\\\"names\\\":[\\\"id\\\",\\\"kind\\\",\\\"letters\\\",\\\"inputs\\\",\\\"after\\\",\\\"cue\\\"],\\\"parts\\\":[{\\\"kind\\\":\\\"number\\\",\\\"isOptional\\\":false,\\\"names\\\":[],\\\"parts\\\":[],\\\"rowKey\\\":null,\\\"hasPassword\\\":false},{\\\"kind\\\":\\\"parsed\\\",\\\"isOptional\\\":false,\\\"names\\\":[],\\\"parts\\\":[],\\\"rowKey\\\":null,\\\"hasPassword\\\":false},{\\\"kind\\\":\\\"text\\\",\\\"isOptional\\\":false,\\\"names\\\":[],\\\"parts\\\":[],\\\"rowKey\\\":null,\\\"hasPassword\\\":false},{\\\"kind\\\":\\\"list\\\",\\\"isOptional\\\":false,\\\"names\\\":[],\\\"parts\\\":[{\\\"kind\\\":\\\"number\\\",\\\"isOptional\\\":false,\\\"names\\\":[],\\\"parts\\\":[],\\\"rowKey\\\":null,\\\"hasPassword\\\":false}],\\\"rowKey\\\":null,\\\"hasPassword\\\":false},{\\\"kind\\\":\\\"number\\\",\\\"isOptional\\\":false,\\\"names\\\":[],\\\"parts\\\":[],\\\"rowKey\\\":null,\\\"hasPassword\\\":false},{\\\"kind\\\":\\\"text\\\",\\\"isOptional\\\":false,\\\"names\\\":[],\\\"parts\\\":[],\\\"rowKey\\\":null,\\\"hasPassword\\\":false}],\\\"rowKey\\\":{\\\"typeName\\\":\\\"./share/entries.StepEntry\\\",\\\"positions\\\":[0]},\\\"hasPassword\\\":false}],\\\"rowKey\\\":null,\\\"hasPassword\\\":false}\",[0,\"\",\"\",null,false,[]],[0,\"\",\"\",null,false,[[0,\"\",\"\",null,false,[[0,\"1\",\"1\",null,false,[]],[0,\"word\",\"word\",null,false,[]],[0,\"\",\"\",null,false,[]],[0,\"\",\"\",null,false,[]],[0,\"1\",\"1\",null,false,[]],[0,\"\",\"\",null,false,[]]]]]]]]","presets":[[["steps"],"{\"kind\":\"list\",\"isOptional\":false,\"names\":[],\"parts\":[{\"kind\":\"record\",\"isOptional\":false,\"names\":[\"id\",\"kind\",\"letters\",\"inputs\",\"after\",\"cue\"],\"parts\":[{\"kind\":\"number\",\"isOptional\":false,\"names\":[],\"parts\":[],\"rowKey\":null,\"hasPassword\":false},{\"kind\":\"parsed\",\"isOptional\":false,\"names\":[],\"parts\":[],\"rowKey\":null,\"hasPassword\":false},{\"kind\":\"text\",\"isOptional\":false,\"names\":[],\"parts\":[],\"rowKey\":null,\"hasPassword\":false},{\"kind\":\"list\",\"isOptional\":false,\"names\":[],\"parts\":[{\"kind\":\"number\",\"isOptional\":false,\"names\":[],\"parts\":[],\"rowKey\":null,\"hasPassword\":false}],\"rowKey\":null,\"hasPassword\":false},{\"kind\":\"number\",\"isOptional\":false,\"names\":[],\"parts\":[],\"rowKey\":null,\"hasPassword\":false},{\"kind\":\"text\",\"isOptional\":false,\"names\":[],\"parts\":[],\"rowKey\":null,\"hasPassword\":false}],\"rowKey\":{\"typeName\":\"./share/entries.StepEntry\",\"positions\":[0]},\"hasPassword\":false}],\"rowKey\":null,\"hasPassword\":false}",[0,"","",null,false,[]],[0,"","",null,false,[[0,"","",null,false,[[0,"1","1",null,false,[]],[0,"word","word",null,false,[]],[0,"","",null,false,[]],[0,"","",null,false,[]],[0,"1","1",null,false,[]],[0,"","",null,false,[]]]]]]]],"changes":[[["text"],"{\"kind\":\"text\",\"isOptional\":false,\"names\":[],\"parts\":[],\"rowKey\":null,\"hasPassword\":false}",[0,"","",null,false,[]],[0,"Fruit loses girl in veto","Fruit loses girl in veto",null,false,[]]],[["answer"],"{\"kind\":\"text\",\"isOptional\":false,\"names\":[],\"parts\":[],\"rowKey\":null,\"hasPassword\":false}",[0,"","",null,false,[]],[0,"BAN","BAN",null,false,[]]],[["steps","[\"./share/entries.StepEntry\",\"1\"]","letters"],"{\"kind\":\"text\",\"isOptional\":false,\"names\":[],\"parts\":[],\"rowKey\":null,\"hasPassword\":false}",[0,"","",null,false,[]],[0,"BANANA","BANANA",null,false,[]],[2,[0,1,4,5],-446383838]],[["steps"],"{\"kind\":\"list\",\"isOptional\":false,\"names\":[],\"parts\":[{\"kind\":\"record\",\"isOptional\":false,\"names\":[\"id\",\"kind\",\"letters\",\"inputs\",\"after\",\"cue\"],\"parts\":[{\"kind\":\"number\",\"isOptional\":false,\"names\":[],\"parts\":[],\"rowKey\":null,\"hasPassword\":false},{\"kind\":\"parsed\",\"isOptional\":false,\"names\":[],\"parts\":[],\"rowKey\":null,\"hasPassword\":false},{\"kind\":\"text\",\"isOptional\":false,\"names\":[],\"parts\":[],\"rowKey\":null,\"hasPassword\":false},{\"kind\":\"list\",\"isOptional\":false,\"names\":[],\"parts\":[{\"kind\":\"number\",\"isOptional\":false,\"names\":[],\"parts\":[],\"rowKey\":null,\"hasPassword\":false}],\"rowKey\":null,\"hasPassword\":false},{\"kind\":\"number\",\"isOptional\":false,\"names\":[],\"parts\":[],\"rowKey\":null,\"hasPassword\":false},{\"kind\":\"text\",\"isOptional\":false,\"names\":[],\"parts\":[],\"rowKey\":null,\"hasPassword\":false}],\"rowKey\":{\"typeName\":\"./share/entries.StepEntry\",\"positions\":[0]},\"hasPassword\":false}],\"rowKey\":null,\"hasPassword\":false}",[0,"","",null,false,["[\"./share/entries.StepEntry\",\"1\"]"]],[0,"","",null,false,["[\"./share/entries.StepEntry\",\"1\"]",[0,"","",null,false,[[0,"2","2",null,false,[]],[0,"word","word",null,false,[]],[0,"ANA","ANA",null,false,[]],[0,"","",null,false,[]],[0,"1","1",null,false,[]],[0,"","",null,false,[]]]],[0,"","",null,false,[[0,"3","3",null,false,[]],[0,"take_out","take_out",null,false,[]],[0,"","",null,false,[]],[0,"","",null,false,[[0,"2","2",null,false,[]],[0,"1","1",null,false,[]]]],[0,"1","1",null,false,[]],[0,"","",null,false,[]]]]]]]],"fields":{"text":[{"label":"Clue","text":"Fruit loses girl in veto"}],"answer":[{"label":"Answer","text":"BAN"}],"steps.0.letters":[{"label":"Step 1 letters","text":"BANANA"}],"steps.0.cue":[],"steps.1.letters":[{"label":"Step 2 letters","text":"ANA"}],"steps.1.cue":[],"steps.2.inputs.0":[{"label":"Step 3 piece 1","text":"2. ANA"}],"steps.2.inputs.1":[{"label":"Step 3 piece 2","text":"1. BANANA"}],"steps.2.after":[{"label":"Step 3 position","text":"B(ANA)NA → BNA"}],"steps.2.cue":[]},"changedAt":1803891600185}