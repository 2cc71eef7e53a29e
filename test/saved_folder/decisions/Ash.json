{"decisions":{"f1":[{"on":"2027-01-07","title":"File F1","choice":"approve"}],"f2":[{"on":"2027-01-07","title":"File F2","choice":"approve"}],"f3":[{"on":"2027-01-07","title":"File F3","choice":"approve"}]},"lists":[{"number":1,"written":"2027-01-07","files":[{"key":"f1","title":"File F1"},{"key":"f2","title":"File F2"},{"key":"f3","title":"File F3"}],"state":{"signed":"2027-01-07"},"struck":[]}],"certificates":[{"town":"Ash","number":1,"on":"2027-01-07","method":"Shredded","witness":"Town clerk","files":[{"entry":{"key":"f1","title":"File F1"},"id":"F1","series":["F"],"signing":{"on":"2027-01-07","list":1}}]}]}