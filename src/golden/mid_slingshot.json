{"books":{"seed":1,"clock":0,"cash":1000,"debt":60000,"tug":{"engine":"lancet","tank":"cistern"},"deliveries":6},"mission":{"job":{"start":0,"deadline":5400,"tug":{"engine":"lancet","tank":"cistern"},"fuel":1320,"derelicts":[{"name":"Sexton 6","mass":2100,"orbit":{"body":"ondra","radius":18757,"eccentricity":0,"low_angle":0,"low_time":2292}}],"flyby":"pell"},"route":[[542,{"forward":2181,"outward":0}],[2018,{"forward":660,"outward":1}],[2221,{"forward":-1986,"outward":6}],[3097,{"forward":-2809,"outward":2}]],"pay":{"fee":7050,"bonus":4000},"plan":[[542,{"forward":2181,"outward":0}],[2018,{"forward":660,"outward":1}],[2221,{"forward":-1986,"outward":6}],[3097,{"forward":-2809,"outward":2}]],"now":900,"is_given_up":false}}
