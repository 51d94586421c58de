{"college":{"branches":[{"code":"CSE","name":"CSE"},{"code":"ME","name":"ME"}],"reserved":["SC","ST"],"counts":{"numbers":[[{"branch":"CSE","category":"Open"},1],[{"branch":"CSE","category":"SC"},1],[{"branch":"CSE","category":"ST"},1],[{"branch":"ME","category":"Open"},1],[{"branch":"ME","category":"SC"},1]]},"conversion_order":["ST","SC"],"conversion_depth":0},"candidates":[{"id":1,"name":"A","rank":1,"categories":[],"choices":["CSE","ME"],"decision":"withdraw"},{"id":2,"name":"B","rank":2,"categories":["SC"],"choices":["CSE","ME"],"held":{"branch":"CSE","category":"SC"},"decision":"freeze"},{"id":3,"name":"C","rank":3,"categories":["ST"],"choices":["CSE","ME"],"held":{"branch":"CSE","category":"ST"},"decision":"freeze"},{"id":4,"name":"D","rank":4,"categories":[],"choices":["CSE","ME"],"held":{"branch":"CSE","category":"Open"},"decision":"float"},{"id":5,"name":"E","rank":5,"categories":["SC"],"choices":["CSE","ME"],"held":{"branch":"ME","category":"Open"},"decision":"float"},{"id":6,"name":"F","rank":6,"categories":["SC"],"choices":["CSE","ME"],"held":{"branch":"ME","category":"SC"},"decision":"float","awaited_since":2}],"rounds":[{"college":{"branches":[{"code":"CSE","name":"CSE"},{"code":"ME","name":"ME"}],"reserved":["SC","ST"],"counts":{"numbers":[[{"branch":"CSE","category":"Open"},1],[{"branch":"CSE","category":"SC"},1],[{"branch":"CSE","category":"ST"},1],[{"branch":"ME","category":"Open"},1],[{"branch":"ME","category":"SC"},1]]},"conversion_order":["ST","SC"],"conversion_depth":0},"counts":{"numbers":[[{"branch":"CSE","category":"Open"},1],[{"branch":"CSE","category":"SC"},1],[{"branch":"CSE","category":"ST"},1],[{"branch":"ME","category":"Open"},1],[{"branch":"ME","category":"SC"},1]]},"list":[{"candidate":{"id":1,"name":"A","rank":1,"categories":[],"choices":["CSE","ME"],"decision":"float"},"place":{"branch":"CSE","category":"Open"}},{"candidate":{"id":2,"name":"B","rank":2,"categories":["SC"],"choices":["CSE","ME"],"decision":"float"},"place":{"branch":"CSE","category":"SC"}},{"candidate":{"id":3,"name":"C","rank":3,"categories":["ST"],"choices":["CSE","ME"],"decision":"float"},"place":{"branch":"CSE","category":"ST"}},{"candidate":{"id":4,"name":"D","rank":4,"categories":[],"choices":["CSE","ME"],"decision":"float"},"place":{"branch":"ME","category":"Open"}},{"candidate":{"id":5,"name":"E","rank":5,"categories":["SC"],"choices":["CSE","ME"],"decision":"float"},"place":{"branch":"ME","category":"SC"}},{"candidate":{"id":6,"name":"F","rank":6,"categories":["SC"],"choices":["CSE","ME"],"decision":"float"}}]},{"college":{"branches":[{"code":"CSE","name":"CSE"},{"code":"ME","name":"ME"}],"reserved":["SC","ST"],"counts":{"numbers":[[{"branch":"CSE","category":"Open"},1],[{"branch":"CSE","category":"SC"},1],[{"branch":"CSE","category":"ST"},1],[{"branch":"ME","category":"Open"},1],[{"branch":"ME","category":"SC"},1]]},"conversion_order":["ST","SC"],"conversion_depth":0},"counts":{"numbers":[[{"branch":"CSE","category":"Open"},1],[{"branch":"CSE","category":"SC"},1],[{"branch":"CSE","category":"ST"},1],[{"branch":"ME","category":"Open"},1],[{"branch":"ME","category":"SC"},1]]},"list":[{"candidate":{"id":1,"name":"A","rank":1,"categories":[],"choices":["CSE","ME"],"held":{"branch":"CSE","category":"Open"},"decision":"withdraw"}},{"candidate":{"id":2,"name":"B","rank":2,"categories":["SC"],"choices":["CSE","ME"],"held":{"branch":"CSE","category":"SC"},"decision":"freeze"},"place":{"branch":"CSE","category":"SC"}},{"candidate":{"id":3,"name":"C","rank":3,"categories":["ST"],"choices":["CSE","ME"],"held":{"branch":"CSE","category":"ST"},"decision":"freeze"},"place":{"branch":"CSE","category":"ST"}},{"candidate":{"id":4,"name":"D","rank":4,"categories":[],"choices":["CSE","ME"],"held":{"branch":"ME","category":"Open"},"decision":"float"},"place":{"branch":"CSE","category":"Open"}},{"candidate":{"id":5,"name":"E","rank":5,"categories":["SC"],"choices":["CSE","ME"],"held":{"branch":"ME","category":"SC"},"decision":"float"},"place":{"branch":"ME","category":"Open"}},{"candidate":{"id":6,"name":"F","rank":6,"categories":["SC"],"choices":["CSE","ME"],"decision":"float"},"place":{"branch":"ME","category":"SC"}}]}],"next_id":7}