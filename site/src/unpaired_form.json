{"team":{"number":"4217","name":"Torque Wrens","robot_name":"Magpie"},"rulebook":{"weight":52000,"length":1200,"width":1000,"height":1350,"reach":300,"motors":12,"breakers":450,"attachments":4,"awg_10":50,"awg_12":40,"awg_14":30,"awg_16":25,"awg_18":20,"awg_22":5},"signoff":{"owner":"Maya","is_signed":true},"frame":{"length":760,"width":700,"mounts":["front_left","front","front_right","left","center","right","rear_left","rear","rear_right"],"ports":20},"sections":[{"id":"base","role":"base","facts":{"name":"Drive base","grams":31450,"height":240,"reach":{"front":0,"rear":0,"left":0,"right":0},"mounts":[],"circuits":[{"device":"Front left drive","is_motor":true,"power_port":1,"wire":"awg_12","breaker":40},{"device":"Front right drive","is_motor":true,"power_port":2,"wire":"awg_12","breaker":40},{"device":"Rear left drive","is_motor":true,"power_port":3,"wire":"awg_12","breaker":40},{"device":"Rear right drive","is_motor":true,"power_port":4,"wire":"awg_12","breaker":40},{"device":"Controller and radio","is_motor":false,"power_port":20,"wire":"awg_18","breaker":10}],"needs":[]},"owner":"Maya","is_signed":true},{"id":"intake","role":{"attachment":"a"},"facts":{"name":"Roller intake","grams":4820,"height":430,"reach":{"front":280,"rear":0,"left":0,"right":0},"mounts":["front_left","front","front_right"],"circuits":[{"device":"Rollers","is_motor":true,"power_port":5,"wire":"awg_14","breaker":30},{"device":"Pivot","is_motor":true,"power_port":6,"wire":"awg_14","breaker":30}],"needs":[]},"owner":"Diego","is_signed":true},{"id":"shooter","role":{"attachment":"b"},"facts":{"name":"Shooter","grams":8640,"height":860,"reach":{"front":0,"rear":0,"left":0,"right":0},"mounts":["center"],"circuits":[{"device":"Top flywheel","is_motor":true,"power_port":7,"wire":"awg_12","breaker":40},{"device":"Bottom flywheel","is_motor":true,"power_port":8,"wire":"awg_12","breaker":40},{"device":"Hood","is_motor":true,"power_port":9,"wire":"awg_18","breaker":20}],"needs":[]},"owner":"Priya","is_signed":true},{"id":"climber","role":{"attachment":"c"},"facts":{"name":"Climber","grams":6210,"height":1290,"reach":{"front":0,"rear":190,"left":0,"right":0},"mounts":["rear","rear_right"],"circuits":[{"device":"Winch","is_motor":true,"power_port":10,"wire":"awg_12","breaker":40}],"needs":["air"]},"owner":"Sam","is_signed":true},{"id":"claw","role":{"attachment":"d"},"facts":{"name":"Claw arm","grams":3975,"height":1020,"reach":{"front":240,"rear":0,"left":0,"right":0},"mounts":["front"],"circuits":[{"device":"Shoulder","is_motor":true,"power_port":5,"wire":"awg_14","breaker":30}],"needs":["air"]},"owner":"Diego","is_signed":true},{"id":"mast","role":{"attachment":"f"},"facts":{"name":"Camera mast","grams":890,"height":1150,"reach":{"front":0,"rear":0,"left":0,"right":0},"mounts":["right"],"circuits":[{"device":"Camera","is_motor":false,"power_port":12,"wire":"awg_22","breaker":5}],"needs":[]},"owner":"Noor","is_signed":true,"changed_at":"2027-03-01T09:00:00.000252Z"},{"id":"air","role":"shared","facts":{"name":"Air supply","grams":2380,"height":360,"reach":{"front":0,"rear":0,"left":0,"right":0},"mounts":[],"circuits":[{"device":"Compressor","is_motor":true,"power_port":16,"wire":"awg_18","breaker":20}],"needs":[]},"owner":"Sam","is_signed":true}],"removals":{"hopper":"2027-03-01T09:00:00.000252Z"}}
