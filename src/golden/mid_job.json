{"books":{"seed":1,"clock":5000,"cash":4321,"debt":12345,"tug":{"engine":"comet","tank":"reservoir"},"deliveries":20},"mission":{"job":{"start":5000,"deadline":9300,"tug":{"engine":"comet","tank":"reservoir"},"fuel":3110,"derelicts":[{"name":"Kestrel 17","mass":3500,"orbit":{"body":"brume","radius":1121,"eccentricity":0,"low_angle":260,"low_time":12397}},{"name":"Ferry 19","mass":4000,"orbit":{"body":"brume","radius":2544,"eccentricity":0,"low_angle":174,"low_time":9702}},{"name":"Juniper 10","mass":3300,"orbit":{"body":"ondra","radius":3715,"eccentricity":0,"low_angle":21,"low_time":7495}}]},"route":[[275,{"forward":3297,"outward":0}],[2002,{"forward":-874,"outward":-34}],[2168,{"forward":1,"outward":-12}],[2532,{"forward":-686,"outward":3}],[2841,{"forward":756,"outward":-4}],[3131,{"forward":610,"outward":-4}],[3330,{"forward":1004,"outward":0}],[4694,{"forward":-1811,"outward":-57}],[4769,{"forward":-3,"outward":0}],[5317,{"forward":-2208,"outward":57}],[5499,{"forward":900,"outward":-6}],[5694,{"forward":844,"outward":-2}]],"pay":{"fee":26400,"bonus":0},"plan":[[275,{"forward":3297,"outward":0}],[2002,{"forward":-874,"outward":-34}],[2168,{"forward":1,"outward":-12}],[2532,{"forward":-686,"outward":3}],[2841,{"forward":756,"outward":-4}],[3131,{"forward":610,"outward":-4}],[3330,{"forward":1004,"outward":0}],[4694,{"forward":-1811,"outward":-57}],[4769,{"forward":-3,"outward":0}],[5317,{"forward":-2208,"outward":57}],[5499,{"forward":900,"outward":-6}],[5694,{"forward":844,"outward":-2}]],"now":5217,"is_given_up":false}}
