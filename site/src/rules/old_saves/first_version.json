{"college":{"branches":[{"code":"CSE","name":"Computing"},{"code":"ME","name":"Mechanical"}],"reserved":["SC","ST"],"counts":{"numbers":[[{"branch":"CSE","category":"Open"},3],[{"branch":"CSE","category":"SC"},1],[{"branch":"CSE","category":"ST"},0],[{"branch":"ME","category":"Open"},1],[{"branch":"ME","category":"SC"},1]]},"conversion_order":["ST","SC"],"conversion_depth":1},"candidates":[{"id":1,"name":"Asha","rank":10,"categories":[],"choices":["CSE","ME"],"decision":"withdraw"},{"id":2,"name":"Bala","rank":20,"categories":["SC"],"choices":["CSE","ME"],"held":{"branch":"CSE","category":"Open"},"decision":"float"},{"id":3,"name":"Charu","rank":30,"categories":[],"choices":["ME","CSE"],"held":{"branch":"ME","category":"Open"},"decision":"float"},{"id":7,"name":"Gita","rank":35,"categories":[],"choices":["CSE","ME"],"held":{"branch":"CSE","category":"Open"},"decision":"float"},{"id":4,"name":"Dev","rank":40,"categories":[],"choices":["CSE","ME"],"held":{"branch":"CSE","category":"Open"},"decision":"withdraw"},{"id":5,"name":"Esha","rank":50,"categories":["SC"],"choices":["CSE","ME"],"held":{"branch":"CSE","category":"SC"},"decision":"float"},{"id":6,"name":"Farid","rank":60,"categories":["SC"],"choices":["CSE","ME"],"held":{"branch":"ME","category":"SC"},"decision":"freeze"},{"id":8,"name":"Hari","rank":65,"categories":["SC","ST"],"choices":["CSE","ME"],"decision":"float"}],"rounds":[{"college":{"branches":[{"code":"CSE","name":"Computing"},{"code":"ME","name":"Mechanical"}],"reserved":["SC","ST"],"counts":{"numbers":[[{"branch":"CSE","category":"Open"},2],[{"branch":"CSE","category":"SC"},1],[{"branch":"CSE","category":"ST"},1],[{"branch":"ME","category":"Open"},1],[{"branch":"ME","category":"SC"},1]]},"conversion_order":["ST","SC"],"conversion_depth":0},"counts":{"numbers":[[{"branch":"CSE","category":"Open"},2],[{"branch":"CSE","category":"SC"},1],[{"branch":"CSE","category":"ST"},1],[{"branch":"ME","category":"Open"},1],[{"branch":"ME","category":"SC"},1]]},"list":[{"candidate":{"id":1,"name":"Asha","rank":10,"categories":[],"choices":["CSE","ME"],"decision":"float"},"place":{"branch":"CSE","category":"Open"}},{"candidate":{"id":2,"name":"Bala","rank":20,"categories":["SC"],"choices":["CSE","ME"],"decision":"float"},"place":{"branch":"CSE","category":"Open"}},{"candidate":{"id":3,"name":"Charu","rank":30,"categories":[],"choices":["CSE","ME"],"decision":"float"},"place":{"branch":"ME","category":"Open"}},{"candidate":{"id":4,"name":"Dev","rank":40,"categories":[],"choices":["CSE","ME"],"decision":"float"}},{"candidate":{"id":5,"name":"Esha","rank":50,"categories":["SC"],"choices":["CSE","ME"],"decision":"float"},"place":{"branch":"CSE","category":"SC"}},{"candidate":{"id":6,"name":"Farid","rank":60,"categories":["SC"],"choices":["CSE","ME"],"decision":"float"},"place":{"branch":"ME","category":"SC"}},{"candidate":{"id":7,"name":"Gita","rank":70,"categories":[],"choices":["ME"],"decision":"float"}}]},{"college":{"branches":[{"code":"CSE","name":"Computing"},{"code":"ME","name":"Mechanical"}],"reserved":["SC","ST"],"counts":{"numbers":[[{"branch":"CSE","category":"Open"},2],[{"branch":"CSE","category":"SC"},1],[{"branch":"CSE","category":"ST"},1],[{"branch":"ME","category":"Open"},1],[{"branch":"ME","category":"SC"},1]]},"conversion_order":["ST","SC"],"conversion_depth":1},"counts":{"numbers":[[{"branch":"CSE","category":"Open"},3],[{"branch":"CSE","category":"SC"},1],[{"branch":"CSE","category":"ST"},0],[{"branch":"ME","category":"Open"},1],[{"branch":"ME","category":"SC"},1]]},"list":[{"candidate":{"id":1,"name":"Asha","rank":10,"categories":[],"choices":["CSE","ME"],"held":{"branch":"CSE","category":"Open"},"decision":"withdraw"}},{"candidate":{"id":2,"name":"Bala","rank":20,"categories":["SC"],"choices":["CSE","ME"],"held":{"branch":"CSE","category":"Open"},"decision":"float"},"place":{"branch":"CSE","category":"Open"}},{"candidate":{"id":3,"name":"Charu","rank":30,"categories":[],"choices":["CSE","ME"],"held":{"branch":"ME","category":"Open"},"decision":"float"},"place":{"branch":"CSE","category":"Open"}},{"candidate":{"id":4,"name":"Dev","rank":40,"categories":[],"choices":["CSE","ME"],"decision":"float"},"place":{"branch":"CSE","category":"Open"}},{"candidate":{"id":5,"name":"Esha","rank":50,"categories":["SC"],"choices":["CSE","ME"],"held":{"branch":"CSE","category":"SC"},"decision":"float"},"place":{"branch":"CSE","category":"SC"}},{"candidate":{"id":6,"name":"Farid","rank":60,"categories":["SC"],"choices":["CSE","ME"],"held":{"branch":"ME","category":"SC"},"decision":"freeze"},"place":{"branch":"ME","category":"SC"}},{"candidate":{"id":7,"name":"Gita","rank":70,"categories":[],"choices":["ME"],"decision":"float"},"place":{"branch":"ME","category":"Open"}}]},{"college":{"branches":[{"code":"CSE","name":"Computing"},{"code":"ME","name":"Mechanical"}],"reserved":["SC","ST"],"counts":{"numbers":[[{"branch":"CSE","category":"Open"},3],[{"branch":"CSE","category":"SC"},1],[{"branch":"CSE","category":"ST"},0],[{"branch":"ME","category":"Open"},1],[{"branch":"ME","category":"SC"},1]]},"conversion_order":["ST","SC"],"conversion_depth":1},"counts":{"numbers":[[{"branch":"CSE","category":"Open"},3],[{"branch":"CSE","category":"SC"},1],[{"branch":"CSE","category":"ST"},0],[{"branch":"ME","category":"Open"},1],[{"branch":"ME","category":"SC"},1]]},"list":[{"candidate":{"id":1,"name":"Asha","rank":10,"categories":[],"choices":["CSE","ME"],"decision":"withdraw"}},{"candidate":{"id":2,"name":"Bala","rank":20,"categories":["SC"],"choices":["CSE","ME"],"held":{"branch":"CSE","category":"Open"},"decision":"float"},"place":{"branch":"CSE","category":"Open"}},{"candidate":{"id":3,"name":"Charu","rank":30,"categories":[],"choices":["ME","CSE"],"held":{"branch":"CSE","category":"Open"},"decision":"float"},"place":{"branch":"ME","category":"Open"}},{"candidate":{"id":7,"name":"Gita","rank":35,"categories":[],"choices":["CSE","ME"],"held":{"branch":"ME","category":"Open"},"decision":"float"},"place":{"branch":"CSE","category":"Open"}},{"candidate":{"id":4,"name":"Dev","rank":40,"categories":[],"choices":["CSE","ME"],"held":{"branch":"CSE","category":"Open"},"decision":"float"},"place":{"branch":"CSE","category":"Open"}},{"candidate":{"id":5,"name":"Esha","rank":50,"categories":["SC"],"choices":["CSE","ME"],"held":{"branch":"CSE","category":"SC"},"decision":"float"},"place":{"branch":"CSE","category":"SC"}},{"candidate":{"id":6,"name":"Farid","rank":60,"categories":["SC"],"choices":["CSE","ME"],"held":{"branch":"ME","category":"SC"},"decision":"freeze"},"place":{"branch":"ME","category":"SC"}},{"candidate":{"id":8,"name":"Hari","rank":65,"categories":["SC","ST"],"choices":["CSE","ME"],"decision":"float"}}]}],"next_id":9}
