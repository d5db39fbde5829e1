{"chores":[{"name":"Battery gauge","period":12,"slack":2,"first_due":4,"needs_radio":false,"work":15},{"name":"Cover clock","period":15,"slack":3,"first_due":0,"needs_radio":false,"work":120},{"name":"Panel temperature","period":20,"slack":8,"first_due":7,"needs_radio":false,"work":10},{"name":"Save position","period":30,"slack":18,"first_due":5,"needs_radio":false,"work":40},{"name":"Flush logs","period":60,"slack":40,"first_due":25,"needs_radio":false,"work":90},{"name":"Sync progress","period":45,"slack":25,"first_due":10,"needs_radio":true,"work":400},{"name":"Fetch deliveries","period":60,"slack":5,"first_due":20,"needs_radio":true,"work":600},{"name":"Set the clock","period":180,"slack":90,"first_due":30,"needs_radio":true,"work":150},{"name":"Check for updates","period":1440,"slack":240,"first_due":180,"needs_radio":true,"work":2500}],"sittings":[{"start":28200,"pages":24,"pace":55},{"start":63600,"pages":20,"pace":70},{"start":79800,"pages":30,"pace":50}],"hardware":{"wakeup":250,"radio_start":4000,"page_turn":300,"battery":5550,"sleep":{"idle":{"power":30000,"round_trip":0},"doze":{"power":8000,"round_trip":60},"suspend":{"power":2500,"round_trip":400},"hibernate":{"power":400,"round_trip":1500}}}}
