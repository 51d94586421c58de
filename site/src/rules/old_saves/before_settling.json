{"college":{"branches":[{"code":"CE","name":"Civil"}],"reserved":["ST","SC"],"counts":{"numbers":[[{"branch":"CE","category":"Open"},5],[{"branch":"CE","category":"ST"},0],[{"branch":"CE","category":"SC"},0]]},"conversion_order":["ST","SC"],"conversion_depth":2},"candidates":[{"id":1,"name":"","rank":1,"categories":[],"choices":["CE"],"held":{"branch":"CE","category":"Open"},"decision":"float"},{"id":2,"name":"","rank":2,"categories":[],"choices":["CE"],"held":{"branch":"CE","category":"Open"},"decision":"float"}],"rounds":[{"college":{"branches":[{"code":"CE","name":"Civil"}],"reserved":["ST","SC"],"counts":{"numbers":[[{"branch":"CE","category":"Open"},1],[{"branch":"CE","category":"ST"},2],[{"branch":"CE","category":"SC"},2]]},"conversion_order":["ST","SC"],"conversion_depth":2},"counts":{"numbers":[[{"branch":"CE","category":"Open"},5],[{"branch":"CE","category":"ST"},0],[{"branch":"CE","category":"SC"},0]]},"list":[{"candidate":{"id":1,"name":"","rank":1,"categories":[],"choices":["CE"],"decision":"float"},"place":{"branch":"CE","category":"Open"}},{"candidate":{"id":2,"name":"","rank":2,"categories":[],"choices":["CE"],"decision":"float"},"place":{"branch":"CE","category":"Open"}}]}],"next_id":3}
